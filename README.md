# Device Promise Checker

A shutter or a thermostat ships with an XML description of its actions, its variables and the events
that it sends. This command checks whether a device keeps those promises. It reads the description,
and sessions that a test bench has recorded with the device. It reports the first contradiction in
each session, with the messages that show it, and lists the advertised behavior that no session
exercised.

## Running it
Build it with `stet build -o tmp/promises`, which needs Go 1.23 or later and a C compiler. The
program needs the folder promises.foreign that's built beside it.

In this session, a thermostat rightly refuses a target of 35, but then reports that its target has
changed all the same:

```
$ cat examples/refused.xml
<session device="thermostat">
  <request><SetTarget><NewTarget>20</NewTarget></SetTarget></request>
  <reply><SetTargetResponse/></reply>
  <request><SetTarget><NewTarget>35</NewTarget></SetTarget></request>
  <reply><Fault><errorCode>601</errorCode></Fault></reply>
  <request><GetTarget/></request>
  <reply><GetTargetResponse><CurrentTarget>30</CurrentTarget></GetTargetResponse></reply>
  <quiet/>
</session>
```

Give the command a description with `-d`, and then the sessions to check. This checks an honest
session and the one above:

```
$ tmp/promises -d examples/thermostat.xml examples/morning.xml examples/refused.xml
examples/morning.xml: no contradiction in 12 messages (4 requests, 1 refused, 0 unanswered)
examples/refused.xml:7: contradiction: Target is reported as 30, but should be 20
    line 2: request SetTarget(NewTarget=20)
    line 3: reply SetTargetResponse()
    line 4: request SetTarget(NewTarget=35)
    line 5: refusal with error 601
    line 6: request GetTarget()
  > line 7: reply GetTargetResponse(CurrentTarget=30)
    1 later message was not checked

thermostat: 8 of 14 advertised behaviors never exercised
    action GetMode
    action GetTemperature
    value Target=5
    value Target=30
    value Mode=Off
    value Mode=Eco
    value Temperature=-20
    value Temperature=60

Sessions: 1 passed, 1 contradicted, 0 unreadable
```

Repeat `-d` for each kind of device. The exit code is 0 if no session has a contradiction, 1 if one
has, 2 if an input couldn't be used, and 3 if output was lost. A session that can't be read is named
on standard error, and the others are still checked.

## What counts as a contradiction
A device is blamed in these cases:

- An invalid request is accepted: an unknown action, an argument that's missing, repeated or
  unknown, or a value outside its type, range, step or list.
- A valid request is refused as invalid, with error 401, 402, 600, 601 or 602.
- A reply or an event doesn't fit the description.
- A reply or an event gives a value that the variable can't have. After an unanswered command, each
  variable may have its old value or its new one. Events may be late or skip values, but have to
  keep their order.
- At a `<quiet/>`, a variable that sends events differs from what it last announced.

A wrong value or a missing event is shown with the messages that the expected values come from. Of
the refused or invalid commands since then that would have changed the variable, the latest three
are shown. For a wrong value, so is the latest valid one that would have set that value, as it's the
likely cause. A line after the messages counts the others.

## Descriptions
A description is a UPnP service description (`<scpd>`), such as examples/shutter.xml. It can have
three additions:

- `<stateVariable changesOnItsOwn="yes">` marks a variable such as room temperature. Only its type,
  range and step are checked.
- `<stateVariable travels="yes">` marks one that takes time to arrive, as described below.
- `<effectList>` in an action says what it changes besides the variables of its inputs. Each
  `<effect>` names a `<variable>`, and its new `<value>` if that's always the same.

Without an `<effectList>`, a query (only outputs) changes nothing, and a setter changes just its
inputs' variables. Any other action may change anything: one such as Reset, with no arguments, or
one with an input that isn't a variable's new value, as those of an `A_ARG_TYPE_…` variable aren't.

An element or attribute that a description doesn't have in that place makes it unreadable, and the
message gives the file, line and name. Only these are passed over, with all that they hold:

- UPnP's `<specVersion>`, `<defaultValue>`, `<retval>` and `<Optional>`, its attributes `configId`,
  `multicast` and `type`, and namespace declarations.
- An extension: an unknown name that begins with `X_`, or is in a namespace other than the
  `<scpd>`'s own. Having no namespace doesn't count as another.

So a slip that looks like an extension, such as `<X_step>` or `m:changesOnitsOwn`, goes unnoticed.
No element is passed over anywhere in an `<effectList>`, and nor is an attribute of an `<effect>`.

Text other than white space also makes a description unreadable, if it's in an element that's meant
to hold only elements or nothing. The message gives the file and that element's first line. Comments
are fine, and what's passed over may hold anything.

## Sessions
A file holds one `<session device="thermostat">`, where the device is the name of its description's
file without `.xml`. The attribute can be left out if there's only one description. The messages
follow in the order that the bench saw them, as in examples/morning.xml:

| Message | Holds |
|-|-|
| `<request>` | `<SetTarget>`, with an element for each input |
| `<reply>` | `<SetTargetResponse>` with its outputs, or a `<Fault>` with an `<errorCode>` inside |
| `<event>` | An element for each variable |
| `<quiet/>` | Nothing. The bench was subscribed, and waited until no more events came |

A SOAP envelope may be left around any request, reply or event, and UPnP's `<propertyset>` in an
event. A `<Body>` without its `<Envelope>`, or a `<property>` without its `<propertyset>`, makes the
session unreadable, unless it's an action or a variable that the device advertises.

A session with no reply and no event counts as unreadable too, since the device sent nothing. A
refusal is a reply, and so is an overdue one.

A session or a description is unreadable if it names UTF-8, by its byte order mark or in any
declaration, and also ISO-8859-1 or Windows-1252. That doesn't apply if it's all ASCII apart from
the mark.

## Late, overdue and lost replies
A reply normally answers the latest request, and a request is unanswered if another, a `<quiet/>` or
the end comes first. Requests and replies may have an `id`, which then has to match unless the reply
is overdue.

The bench may give up on a request, send the next, and still save the first one's reply. Three terms
describe what the checker makes of that:

- A reply is **overdue** if its id shows that it belongs to an earlier request.
- A reply **may be late** if the session doesn't show which of several requests it belongs to.
- A reply that may be late is **taken as lost** when the checker judges the session without it.

### An overdue reply
A reply is overdue if its id isn't the latest request's, but is that of an earlier request that's
still waiting. A request waits until its own reply, a reply to a later request or a `<quiet/>`
comes. If several waiting requests have that id, the reply is the earliest one's.

An overdue reply is passed over, and the rest of the session is checked. Its request counts as
unanswered, neither of them exercises anything, and the latest request goes on waiting. The reply
still counts as a message, and a session that passes says how many it had:

```
s.xml: no contradiction in 8 messages (3 requests, 0 refused, 1 unanswered, 1 overdue reply)
```

A report that shows such a request without its reply says "answered late", wherever the reply comes.

A device is never blamed for being slow, but being slow doesn't excuse a fault either:

- A command whose refusal is overdue changes nothing.
- If overdue replies show a contradiction sooner than the session does without them, it's reported,
  with those that it rests on. One may accept an invalid request, say, or give a wrong value. An
  event that comes after the next request and clashes with such a reply is blamed in its place.

Any other reply that can't be paired leaves the session unreadable. That includes one with an id
that no request has, a second reply to one request, and one that comes after a `<quiet/>` or after
the reply to a later request.

### A reply that may be late, and is taken as lost
Without ids, a reply that follows an unanswered request may be a late one to that request. An
overdue reply is in the same doubt if several waiting requests have its id, since the earliest one's
own reply may never have come.

The first contradiction is reported if it stands without such replies, which means that the same
message is then wrong about the same variable. Otherwise they're all taken as lost, and the first
contradiction that's left is reported. A lost reply exercises nothing, and its request is shown as
"never answered". If no contradiction is left, the session is undecided, and counts as unreadable.

## A shutter that travels
A real shutter replies long before it arrives. examples/roller.xml describes one, with these:

```xml
<stateVariable sendEvents="yes" travels="yes">
  <name>Position</name>
  <dataType>ui1</dataType>
  <allowedValueRange><minimum>0</minimum><maximum>100</maximum><step>5</step></allowedValueRange>
</stateVariable>

<action>
  <name>Stop</name>
  <effectList><effect><variable>Position</variable><stop/></effect></effectList>
</action>
```

A travelling variable needs an `<allowedValueRange>`, and can't change on its own or be an
`A_ARG_TYPE_…` variable. Only its effects may have an empty `<stop/>` in place of a `<value>`.

A command gives it a goal, which is one unknown value for a command such as MoveBy or Reset. It
moves there at any speed and may pause, but never moves away from the goal or passes it. A stop
leaves it wherever it has got to. An output gives where it is, and a late event may come from an
earlier travel. The bench only writes `<quiet/>` once all movement has ended, so a shutter that
stalls is caught there as a missing event, or if it sends no events, by the next reading.

```
$ tmp/promises -d examples/roller.xml examples/turning.xml
examples/turning.xml:7: contradiction: Position is reported as 25, but should be between 50 and 100
    line 3: request SetPosition(NewPosition=100)
    line 4: reply SetPositionResponse()
    line 6: event Position=50
  > line 7: event Position=25

roller: 3 of 8 advertised behaviors never exercised
    action GetPosition
    action Stop
    travel Position down

Sessions: 0 passed, 1 contradicted, 0 unreadable
```

The report shows the latest accepted command that affects the variable, and the latest message that
showed where it was. If those don't lead to the report's first line by themselves, it shows that
command with the messages that do. Refused or invalid commands are chosen from all those since that
command.

Travel up is exercised by an event that's higher than the previous event, or an output that's higher
than the previous output. Travel down is the same with a lower one.

## Limits
- **A session has to begin at rest.** A shutter that's still travelling from before can be blamed.
- **A shutter that's moved by hand or halted by an obstacle is blamed,** since only a command can
  start or stop a travel.
- **A variable's first event** may be a late one with the value that the session began with. If
  nothing has shown that value, a wrong first event after a command passes, unless a later event or
  a `<quiet/>` shows it up. An older event that's left over from before the session can get the
  device blamed. So let events die down before a session, and begin it by reading each variable.
- **An unanswered command** may have stopped partway, as when the device restarts. So a device that
  carries out only some of its effects isn't blamed.
- **A file that names just one encoding is taken at its word.** If it was saved in another, a value
  such as "Metà" may be garbled, and the device blamed.
- **Namespaces are ignored,** so a device is blamed for refusing, with 401, a valid request that was
  sent to the wrong service.
- **An output** is read as its variable's value after the action, so one such as OldTarget gets an
  honest device blamed if it's tied to Target. Give it a variable of its own, with Target's type and
  range and a name that begins with `A_ARG_TYPE_`. It's then only held to that type and range:

  ```xml
  <argument>
    <name>OldTarget</name>
    <direction>out</direction>
    <relatedStateVariable>A_ARG_TYPE_OldTarget</relatedStateVariable>
  </argument>
  ```

- **A session is held in memory.** One of a million messages (52 MB) takes about 5 seconds and
  0.5 GB. So does a shutter's endurance run of that length, even with every event late, events
  between its polls and their replies, or every command unanswered. With ids and nearly every reply
  overdue, it takes 5 to 9 seconds and up to 0.8 GB.
- **A travel can take minutes to check** if unanswered commands leave tens of thousands of different
  goals open at once.

## What's proved
The compiler proves the following of every description and session once they've been read, whenever
the check finishes. The proofs assume that each reply has been paired with the right request, and
say nothing of a reply that's been taken as lost. The next section names the other jobs that they
leave to tests. The numbers are those of the rules in NOTES.md.

- **What's valid.** A request is found valid just when its action is advertised, it has each input
  once and nothing else, and each value is of its type, in its range, on a step and in its list. The
  same goes for a reply's outputs, and for the values in an event, whose variables have to send
  events. Ranges and steps are compared exactly, but any text counts as a date, a time, a URI, a
  UUID or binary data.
- **Proper refusals (1).** A contradiction is never reported at an invalid request that was refused,
  or at its refusal, even if that's overdue.
- **Variables that change on their own (3).** No wrong value or missing event is reported for one.
- **Honest devices (4).** The checker keeps a record of what each variable could be. For one that
  doesn't travel, that record accepts all that an honest device can do, whichever requests or
  replies go missing, and however late or sparse its events are.
- **Passes (5, 8).** A session only counts as passed if it has a reply or an event, and the checker
  finds no contradiction in it as it was read, with none of its replies taken as lost. It doesn't
  pass if an event is invalid, or if any reply, even an overdue one, is invalid or accepts an
  invalid request.
- **Replies that may be late (4, 5).** A session is only left undecided if the checker finds no
  contradiction once such replies, as far as it has found them, are taken as lost. If the
  contradiction that's chosen comes at or after the request of one, the checker blames the same
  message, for the same variable, without them.
- **Unexercised behavior (6).** The list starts as each action, each variable's events, each value
  of a list or a boolean, the allowed ends of each range, and travel up and down. A session takes
  off just what its messages showed before its contradiction.
- **Unusable sessions (7).** A session that's found unusable counts as neither a pass nor a
  contradiction, and exercises nothing.

These are also proved of a session that has no overdue reply:

- **Other refusals (4).** A refusal is only ever blamed for calling a valid request invalid, with
  one of the five codes.
- **Refused commands (2).** Checking one leaves the expected state as it was. Swapping a session's
  refused commands for any others doesn't change whether, where or why it's contradicted, as long as
  none of the refusals calls a valid request invalid.
- **The first contradiction (5).** Cutting a session short never brings out an earlier one, and
  later messages don't move it. (A request is always judged together with its reply.) No accepted
  invalid request, invalid reply or invalid event comes before it.
- **Supporting messages.** Each one that the checker picks is a `<quiet/>`, or may change or reports
  the variable in question, and none comes after the contradiction.

## What's only tested
No proof covers the jobs below, so they're only known to work on the sessions that the tests try.

- **Reading files (7, 9).** Tests cover reading the XML and telling which files are unusable, which
  includes refusing unknown names, stray text and clashing encodings. They also cover taking
  messages out of their envelopes, and working out which variables an action changes.
- **Numbers.** Tests cover turning text into a number and back, each type's limits, and the rounding
  of floats and their steps.
- **Refusals.** Tests show that a refusal which calls a valid request invalid is caught, and that
  refusing an oddly written request, such as one with `+5`, isn't blamed.
- **Following variables (4, 5).** Tests show that each variable's record is given the right
  commands, readings and events, that a shutter which travels as described is never blamed, and that
  every wrong value and missing event is caught.
- **Pairing (4, 5).** Tests cover pairing replies with requests, telling which are overdue or may be
  late, and taking the latter as lost. They show that a device is never blamed for a late reply,
  that one to a request after the contradiction makes no difference, and that a session which passes
  has no contradiction without such replies.
- **Sessions with overdue replies (2, 4, 5).** Tests show that a device is never blamed for being
  slow, that a command whose refusal is overdue changes nothing, and that a wrong value in an
  overdue reply is caught. They also show that the first contradiction is the one reported, with the
  right supporting messages. An overdue reply can get an earlier event blamed, so here a later
  message can move the contradiction.
- **Unexercised behavior (6).** Tests cover telling an argument that's a variable's value from one
  that only borrows its range, and listing the places that a travelling variable's events and
  outputs gave.
- **The report.** Tests cover adding the other half of each supporting exchange, which may come
  after the contradiction, and choosing and counting the refused or invalid commands. They show that
  the messages are enough to show the contradiction, and they check the wording and the exit code.

A few assumptions, such as that an effect's input exists, are checked at run time, and would stop
the program. The XML is read by Go's encoding/xml, in a sandbox with no access to your files or the
network.

## How it's checked
`stet prove --thorough` checks the proofs. Each claim stands beside its code, and the terms that the
claims use are in src/proofs/.

`stet test --thorough --scripts` runs the tests. Those in src/scenes/ run the whole command, and the
scripts in test/ run the built program on long sessions and on this page's examples. Unknown,
misplaced and passed-over names are tried in every kind of element, and text in every kind that
holds others. Encodings are tried in pairs, and randomly drawn sessions have to get the same answer
in envelopes.

Much of the testing compares the checker with slow models. They share the decisions in NOTES.md, and
no real device's files have been tried.

- src/model.tests follows every run that an honest blind could make. The blind has commands with
  several effects, a variable without events and one that changes on its own. On drawn sessions, the
  checker has to blame the very message that the model does, and the command has to give the model's
  exit code. The model also has to find each wrong value or missing event from the supporting
  messages alone. For one variable with three values, every sequence of up to seven steps is
  compared. Honest sessions are also tried with their replies late, and faulty ones without ids,
  where the model works out for itself which replies may be late and which variables are wrong
  without them.
- src/coverage_model.tests works out what the blind's sessions leave unexercised, and the command
  has to give the same list.
- src/travel_model.tests tries every way in which a shutter with five positions could have
  travelled. On drawn sessions, and on every sequence of up to four steps with three of the
  positions, the checker has to blame the same message and give the same possible values. On drawn
  sessions, the model has to reach the report's first line from the supporting messages alone. The
  checker also replays those messages itself, whenever it leaves any out.
- src/replies/overdue.tests holds up replies in the blind's and the shutter's sessions. The checker
  has to pass just those that the models do, and blame the same message of the blind's. It also
  mustn't blame a simulated shutter that falls behind the bench.
- src/session_file.tests compares pairing with a model of its own, on short sessions.
