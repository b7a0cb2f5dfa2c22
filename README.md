# Device Promise Checker

Checks recorded XML conversations with shutters and thermostats against the actions, ranges and
events that their own descriptions advertise. It reports the first contradiction in each session,
with the messages that show it, and lists the advertised behavior that no session exercised.

## Running it
Build it with `stet build -o tmp/promises`, which needs Go 1.23 or later and a C compiler. The
program needs the folder promises.foreign that's built beside it.

```
$ tmp/promises -d examples/thermostat.xml examples/morning.xml examples/refused.xml
examples/morning.xml: no contradiction in 12 messages (4 requests, 1 refused, 0 unanswered)
examples/refused.xml:7: contradiction: Target is reported as 30, but should be 20
    line 2: request SetTarget(NewTarget=20)
    line 3: reply SetTargetResponse()
    line 4: request SetTarget(NewTarget=35)
    line 5: refusal with error 601
    line 6: request GetTarget()
  > line 7: reply GetTargetResponse(CurrentTarget=30)
    1 later message was not checked

thermostat: 8 of 14 advertised behaviors never exercised
    action GetMode
    action GetTemperature
    value Target=5
    value Target=30
    value Mode=Off
    value Mode=Eco
    value Temperature=-20
    value Temperature=60

Sessions: 1 passed, 1 contradicted, 0 unreadable
```

Repeat `-d` for each kind of device. The exit code is 0 if no session has a contradiction, 1 if one
has, 2 if an input couldn't be used, and 3 if output was lost. A session that can't be read is named
on standard error, and the others are still checked.

## Descriptions
A description is a UPnP service description (`<scpd>`), such as examples/shutter.xml. It can have two
additions:

- `<stateVariable changesOnItsOwn="yes">` marks a variable such as room temperature, or the position
  of a shutter that's still moving after its reply. Only its type, range and step are checked.
- `<effectList>` in an action says what it changes besides the variables of its inputs. Each
  `<effect>` names a `<variable>`, and its new `<value>` if that's always the same.

Without an `<effectList>`, a query (only outputs) changes nothing, and a setter changes just its
inputs' variables. Any other action may change anything: one such as Reset, with no arguments, or
one with an input that isn't a variable's new value, as those of an `A_ARG_TYPE_…` variable aren't.

## Sessions
A file holds one `<session device="thermostat">`, where the device is the name of its description's
file without `.xml`. The attribute can be left out if there's only one description. The messages
follow in the order that the bench saw them, as in examples/morning.xml:

| Message | Holds |
|-|-|
| `<request>` | `<SetTarget>`, with an element for each input |
| `<reply>` | `<SetTargetResponse>` with its outputs, or a `<Fault>` with an `<errorCode>` inside |
| `<event>` | An element for each variable |
| `<quiet/>` | Nothing. The bench was subscribed, and waited until no more events came |

SOAP envelopes and UPnP's `<propertyset>` may be left in. A reply answers the latest request, and a
request is unanswered if another, a `<quiet/>` or the end comes first. Requests and replies may have
an `id`, which then has to match.

## What counts as a contradiction
- An invalid request is accepted: an unknown action, an argument that's missing, repeated or
  unknown, or a value outside its type, range, step or list.
- A valid request is refused as invalid, with error 401, 402, 600, 601 or 602.
- A reply or an event doesn't fit the description.
- A reply or an event gives a value that the variable can't have. After an unanswered command, it
  may have the old value or the new one. Events may be late or skip values, but have to keep their
  order.
- At a `<quiet/>`, a variable that sends events differs from what it last announced.

## What's proved
These hold for every description and session, once they've been read:

- A contradiction is never reported at a request that was found invalid and was refused, or at its
  refusal. Checking a reply that accepts such a request always finds one.
- Checking a refused request, or its refusal, leaves the expected state exactly as it was.
- A wrong value or a missing event is never reported for a variable that changes on its own.
- A variable's record of possible values accepts a reading just when it's one of them, and then has
  only that one. A command that's carried out replaces them, and an unanswered one adds to them.

The rest is only tested: reading the XML, pairing replies with requests, stopping at the first
contradiction, deciding whether a request is valid, which variables a command changes, late and
missing events, the choice of supporting messages, the list of unexercised behavior and the report.
The verdicts on one variable are compared with a model that follows every run that an honest shutter
could make. The XML is read by Go's encoding/xml, in a sandbox with no access to your files or the
network.

A session is held in memory. One of a million messages (52 MB) took about 5 seconds and 0.5 GB.
