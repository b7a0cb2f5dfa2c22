# Notes

## Open questions
None.

## Rules that must always hold
1. A device that properly refuses an invalid request is never blamed.
2. A refused command never changes the expected state.
3. A variable that's declared to change on its own is never held to its previous reading.
4. A device that keeps its promises is never blamed, even if replies are lost or late, or events are
   late.
5. The contradiction that's reported is the first that can be shown from the session, and no session
   that has one passes.
6. Behavior is listed as never exercised exactly when no checked message showed it.
7. A file that can't be understood is never reported as a pass, or as the device's fault.
8. A description with an unknown name, other than those that README.md says are passed over, never
   gets a device passed or blamed.
9. A reply that may be late never hides a contradiction that stands without it.
10. A session in which the device sent nothing never passes.
11. A shutter that travels as described is never blamed, however slow it is, however late its events
    are, and whichever replies are lost or late.
12. A session that no such travel can explain never passes, and its first contradiction is reported.
13. The rules of travel change no answer for a description that has no travelling variable.
14. A device is never blamed just because its reply was overdue.
15. The rules for overdue replies change no answer for a session that has none.
16. A variable is never blamed on the strength of a reply that may be late.
17. A description with stray text, or a file whose clashing encodings would read differently, never
    gets a device passed or blamed.
18. A SOAP envelope around a message never changes the answer.

## Other rules
The owner has settled these:

- Descriptions are UPnP service descriptions, to which we add `changesOnItsOwn` and `<effectList>`.
- The `<session>` format is ours. The bench sends one request at a time, and the device is done with
  one before it starts on the next. The bench can save a reply that comes after it has given up, but
  none comes after a later reply or a `<quiet/>`.
- "Allowed steps" are the `<step>` of a range, counted from its minimum, and not an order in which
  commands have to come.
- A device may refuse a valid request for a reason of its own, such as a wind lock, but not with an
  error code that calls the request invalid.
- An event has no deadline, and is only called missing at a `<quiet/>`.
- No event is left over from before the session, except with the value that the session began with.
- An answered command with several effects is all or nothing. An unanswered one may have stopped
  partway, so seeing one of its effects doesn't show that the others happened.
- A description's unknown names are refused (rule 8), though UPnP says to pass them over.
- An action's outputs show the state after it, and never a variable's old value.
- A travelling variable is at rest when a session begins. Whatever would set another variable gives
  it a goal, which is one unknown value if the command may leave any. It moves toward the goal at
  any speed, may pause, never moves away or passes it, and rests once it's there.
- A stop puts it at rest wherever it has got to, and exercises no value.
- A command takes hold between its request and its reply, and the earlier travel goes on until then.
  An unanswered one may or may not have. A refused one, even a stop, leaves the travel as it was.
- An output gives where it is, and not its goal. A late event may come from an earlier travel.
- At a `<quiet/>` it's at its goal or where it was stopped, whether or not it sends events.
- A request waits until its own reply, a reply to a later request or a `<quiet/>` comes. A reply is
  overdue if its id isn't the latest request's, but is that of an earlier one that's still waiting.
  If several have that id, it's the earliest one's.
- An overdue reply is passed over, but counts as a message. Its request counts as unanswered,
  neither exercises anything, and the latest request goes on waiting.
- A command whose refusal is overdue changes nothing (rule 2). Any other overdue reply only counts
  if it shows a contradiction sooner than the session does without it (rules 5 and 12).

The rest are ours:

- Nothing is assumed about a variable when a session starts, not even its `<defaultValue>`.
- An action changes a variable, or its goal, at most once, by the time of its reply. An unanswered
  request that's invalid changes nothing.
- Each variable is followed alone, so only the events of one variable have to keep their order.
- An event that comes before a reply is judged knowing that reply. So if it announces a command
  that's then refused, the event is the contradiction.
- Two inputs, or two outputs, that share a variable only borrow its type and range, and so does an
  input whose variable has an `<effect>`. They exercise none of its values, unless it's an
  `A_ARG_TYPE_…` variable.
- A late event may have the value that the variable had when the session began, even if nothing else
  showed that value. An event's `seq` is ignored.
- Until a variable's first event, a `<quiet/>` expects the value that it had when the session began.
  An event is called missing if nothing that this value could be is still possible.
- A request is judged by its name and arguments alone. Namespaces and SOAP headers are ignored.
- An envelope may be inside another. An advertised `Envelope` is still taken for a SOAP envelope if
  it holds a `<Body>` that can't be its value or its argument (rule 18). Inside a `<property>`, any
  name is a variable's.
- A session's device is looked for before its messages are read, so that's what is reported if both
  are wrong.
- A device may accept or refuse a request whose arguments are out of order or oddly spelled, such as
  `+5`, `05`, `2e1`, `True`, a `fixed.14.4` with zeros past its fourth place, or a value with white
  space around it.
- Numbers are compared exactly, as decimals, once an r4 or r8 is rounded to its precision. Such a
  float is also on a step if a step rounds to it, and a device may then accept or refuse it. `int`
  has the range of i8.
- Strings are compared without the white space at either end, and case matters. A `char` that's only
  white space is a space.
- Dates, times, URIs, UUIDs and binary values aren't examined or tracked, and refusing one is never
  blamed. If one has an `<allowedValueList>`, it has to be spelled as it is there.
- The advertised behaviors are each action, each variable's events, each value of a list or a
  boolean, and the ends of each range. A refused or unanswered request exercises none of them, and
  nor does a contradiction or anything after it.
- If a message is wrong about several variables, only the one that would be reported decides whether
  its contradiction stands without the replies that may be late.
- For what a session exercised, each reply counts as the latest request's, even if it may be late,
  unless it was taken as lost. A lost reply still counts among the later messages.
- A refused command that may leave any value, such as MoveBy, is never a wrong value's likely cause.
- A session with a reply that can't be paired, or an unknown kind of message, is unreadable. So is a
  file that's nested over 100 deep, uses entities of its own, or isn't in UTF-8, US-ASCII,
  ISO-8859-1 or Windows-1252.
- ISO-8859-1 and Windows-1252 also clash with each other. US-ASCII clashes with nothing, and nor does
  a declaration that gives no encoding.
- An encoding that's declared with white space around its `=` can clash, but is otherwise ignored.
- A description that can't be read stops the run before any session is checked.
- A name that a description has in that place is read in any namespace. The UPnP names that are
  passed over needn't be where UPnP puts them. An undeclared prefix counts as another namespace.
- A description's stray text is only reported if nothing else is wrong with it. A no-break space
  counts as text.
- An attribute's line is the one on which its element begins.
- A travelling variable's output is read at some moment between the request and the reply, so an
  event between those may be from before or after it. If the two can't both be true, the reply is
  the contradiction.
- The values that a travelling variable should have are those that a wrong output could have given,
  those where it could be by the time of a wrong event, or those where it could rest at a
  `<quiet/>`.
- A case is plain if the latest accepted command and the latest event or output lead to the report's
  first line by themselves. If no command was accepted, refused ones count from the session's start.
- Travel up or down is only exercised within one session. If an event has several values of the
  variable, each counts as an event of its own.
- An overdue reply is something that the device sent (rule 10), and has to be readable (rule 7).
- An event that comes after the next request is judged knowing an overdue reply's outputs. So if the
  two can't both be true, the event is the contradiction.
- An overdue reply whose id several waiting requests have may be a later one's, so it's treated like
  a reply that may be late (rule 4).
- A reply that's taken for the latest request's ends every request's wait, even if it may be late.
