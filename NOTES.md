# Notes

## Open questions
SPEC.md gives no file formats, so each of these is a decision that the owner may want to change.

1. **Are the descriptions UPnP service descriptions?** They're taken to be, since actions, state
   variables, ranges with steps and events are UPnP's terms. UPnP can't say that a variable changes
   on its own, or what a command such as Open does, so `changesOnItsOwn` and `<effectList>` are ours.
2. **What does the test bench save?** The `<session>` format is ours. It takes the bench to send one
   request at a time, and the device to be done with a request before it starts on the next.
3. **What are "allowed steps"?** They're taken to be the `<step>` of a range, counted from its
   minimum, and not an order in which commands have to come.
4. **May a device refuse a valid request?** It may for a reason of its own, such as a wind lock, but
   not with an error code that calls the request invalid.
5. **How soon is an event due?** No deadline is given. So events may be late, and one is only called
   missing where the bench has recorded, with `<quiet/>`, that it waited for them.

## Rules that must always hold
1. A device that properly refuses an invalid request is never blamed.
2. A refused command never changes the expected state.
3. A variable that's declared to change on its own is never held to its previous reading.
4. A device that keeps its promises is never blamed, even if replies are lost or events are late.
5. The contradiction that's reported is the session's first, and no session that has one passes.
6. Behavior is listed as never exercised exactly when no checked message showed it.
7. A file that can't be understood is never reported as a pass, or as the device's fault.
