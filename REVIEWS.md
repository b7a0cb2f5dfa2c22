# Reviews

## 2027-01-08, at b3a4bd9
Two bugs were found, both on the built program. I tried:

- About 500,000 drawn sessions of one variable, travelling or not, honest or with a planted fault,
  against a model of my own. They had lost and overdue replies and late events, with unique ids,
  reused ids or none. No honest device was blamed. With unique ids, no fault passed or was reported
  late, and the supporting messages were enough in all 29,000 reports that I replayed.
- Late replies and reused ids where two variables meet (bug 1).
- 160 simulated endurance runs of 200,000 messages (bug 2), and a plain session of five million
  (33 s).
- Odd spellings of numbers, the ends of the widest types on a travelling variable, other encodings,
  and files that are empty, cut short, doubled or nested. None caused a panic.

### Bug 1: the report blames the wrong variable, on a reply that may be late
Check this with `-d examples/shutter.xml`:

```xml
<session>
<event><Position>0</Position><Locked>0</Locked></event>
<request><SetLock><NewLocked>1</NewLocked></SetLock></request>
<reply><SetLockResponse/></reply>
<request><SetPosition><NewPosition>0</NewPosition></SetPosition></request>
<request><SetPosition><NewPosition>100</NewPosition></SetPosition></request>
<reply><SetPositionResponse/></reply>
<quiet/>
</session>
```

**The right answer** is "no event announced that Locked went from 0 to 1" at line 8, with `action
SetPosition` and `value Position=100` listed as never exercised. Line 7 may be a late reply to line
5, and line 6 may have been lost, so nothing shows that Position did wrong. README.md says that if a
contradiction doesn't stand without such replies, they're taken as lost and exercise nothing, and
the one that then stands is reported (rules 5 and 9).

**The program** reports "no event announced that Position went from 0 to 100", from lines 2, 6, 7
and 8. It shows neither the real fault nor line 5, gives no warning, and counts SetPosition and
Position=100 as exercised. Yet with the lock's event added, it says of the very same Position
messages that it "can't tell whether this is a contradiction".

It also happens with a wrong value, and with an overdue reply whose id is reused. Here the refusal
may be a proper one to line 4, so the answer is "Locked is reported as 1, but should be 0". The
program says "Position is reported as 60, but should be 0".

```xml
<session>
<event><Position>0</Position><Locked>0</Locked></event>
<request id="1"><SetPosition><NewPosition>60</NewPosition></SetPosition></request>
<request id="1"><SetPosition><NewPosition>105</NewPosition></SetPosition></request>
<request id="2"><GetPosition/></request>
<reply id="1"><Fault><errorCode>501</errorCode></Fault></reply>
<event><Position>60</Position><Locked>1</Locked></event>
</session>
```

### Bug 2: an honest shutter's endurance run takes minutes
The shutter goes up and down while the bench polls it. It announces every ninth position, and those
events come between a GetPosition and its reply. Check this script's output with
`-d examples/roller.xml`:

```python
print("<session><event><Position>0</Position></event>")
for n in range(160_000):
    at = [25, 50, 75, 100, 75, 50, 25, 0][n % 8]
    if n % 4 == 0:
        goal = f"<NewPosition>{0 if n % 8 else 100}</NewPosition>"
        print(f"<request><SetPosition>{goal}</SetPosition></request>")
        print("<reply><SetPositionResponse/></reply>")
    print("<request><GetPosition/></request>")
    if n % 9 == 8: print(f"<event><Position>{at}</Position></event>")
    output = f"<CurrentPosition>{at}</CurrentPosition>"
    print(f"<reply><GetPositionResponse>{output}</GetPositionResponse></reply>")
print("</session>")
```

**The right answer** is a pass in a few seconds. README.md gives about 5 s for an endurance run of a
million messages, and only warns of minutes where unanswered commands leave many goals open. Here
there are two goals, and every request is answered. With each event just after the reply, the same
417,778 messages take 2.3 s.

**The program** passes it after nearly 4 minutes. Half as many messages took 59 s, and I stopped a
million after 500 s. A shutter that announces every position, but whose events are missing for a
quarter of the run, is slow too: 260,001 messages took 129 s, against 1.6 s.

### For the owner to decide
README.md or NOTES.md allows each of these, but they could hurt a user. I saw each one.

A faulty device isn't blamed:

- **A session passes though nothing worked,** if every request is refused with 501 or a bare
  `<Fault/>`, or if none is answered and the device only sent an empty `<event/>`.
- **A certain fault is left undecided** (exit 2) if it's in a reply that may be late. Without ids,
  one lost reply in a run of GetTemperature puts the rest of the run in doubt, so a reading of 999
  fifty polls later isn't reported. Nor is accepting SetTarget(35) that was sent twice.
- **A reply that may be late counts as the latest request's in a pass.** SetTarget(35),
  SetTarget(30) and one acceptance pass without a warning, and exercise Target=30.
- **A wrong or missing first event passes** if the variable wasn't read first: SetTarget(20) is
  accepted, and then comes the event Target=25, or just a `<quiet/>`.
- **A shutter that never moves passes** if the session has no `<quiet/>` after the command.
- **An unanswered command may be left half done.**
- **Dates, times, URIs and the like aren't examined,** so `banana` is a valid dateTime.
- **`<X_step>` for `<step>`** lets a value off the step pass.

An honest device is blamed:

- **A shutter** is moved by hand, or is still travelling when the session begins.
- **An event** is left over from before the session.
- **The description** ties an output such as OldTarget to Target, or has the slip
  `m:changesOnitsOwn`.

Overdue replies:

- **They aren't always passed over,** as the ticket asks (the open question in NOTES.md). One that
  accepts SetTarget(35) is blamed. An event Target=20 is blamed for clashing with an overdue reading
  of 25 that comes after it, though the session passes if it's cut short at that event.
- **A retry with the same id still loses the run.** If both replies come after the retry, the
  session is unreadable: "no request is waiting for this reply".
- **A report can call a request "never answered"** though its overdue reply is in the file.

## 2027-01-08, a second look, at 82fe655
Two more bugs were found on the built program. Both blame an honest device for how a file was saved,
and both need an unusual file. The code hasn't changed, so the two above still stand. I tried:

- 500,000 drawn sessions on 5,000 drawn descriptions, against a model of my own. They had up to
  three variables, actions that both command and report (such as a stop that gives the position),
  events with several values, overdue replies, and ids on only some replies. No honest device was
  blamed. With unique ids, no fault passed or was reported late, the supporting messages were enough
  in all 72,000 reports, and all 13,000 lists of unexercised behavior that I compared were right.
- 735 endurance runs of 100,000 or 200,000 messages, with stops, unknown goals, lost replies, late
  events or none, and mostly a fault at the end. None took 3 s or had an overlong report.
- Three million messages in SOAP envelopes (34 s), and 40,000 files in one run (3 s).
- Clashing encodings (bug 3), wrappers and documents inside messages (bug 4), and stray text.
- Links, pipes, folders, odd file names, a full disk and a missing .foreign folder. All were fine.

### Bug 3: a file that names two encodings is garbled, and the device is blamed
This session is UTF-8 and begins with UTF-8's byte order mark, but still declares ISO-8859-1, as
when an editor has saved an old file again:

```sh
sed 's/Eco/Metà/' examples/thermostat.xml > it.xml
printf '\357\273\277<?xml version="1.0" encoding="ISO-8859-1"?>
<session>
<request><SetMode><NewMode>Metà</NewMode></SetMode></request>
<reply><SetModeResponse/></reply>
</session>' > s.xml
tmp/main -d it.xml s.xml
```

**The right answer** is a pass, going by the mark, or an unreadable session, as XML makes the clash
an error. The device accepted an advertised value, and a file that can't be understood is never its
fault (rules 4 and 7).

**The program** exits with 1 and no warning: "an invalid request was accepted: NewMode=MetÃ  isn't
one of the allowed values". It does the same with windows-1252, and in two more cases:

- The clash is in the description, and the session is plain UTF-8. Then nothing looks garbled:
  "NewMode=Metà isn't one of the allowed values".
- There's no mark, but an ISO-8859-1 session holds a UTF-8 message that has kept its own
  `<?xml version="1.0" encoding="utf-8"?>`. The other way round is rightly unreadable: "the encoding
  can't change partway through a file".

### Bug 4: an event in a SOAP envelope is blamed on the device
Check this with `-d examples/thermostat.xml`:

```xml
<session><event><s:Envelope xmlns:s="http://schemas.xmlsoap.org/soap/envelope/"><s:Body>
<propertyset><property><Target>20</Target></property></propertyset>
</s:Body></s:Envelope></event></session>
```

**The right answer** is a pass, since README.md says that "SOAP envelopes and UPnP's `<propertyset>`
may be left in", and makes no exception for events. Standard UPnP events have no envelope, so that
sentence may promise more than was meant. Then the session should be unreadable (rule 7).

**The program** exits with 1: "the event isn't as advertised: Envelope isn't advertised". It also
blames the device for an event whose `<property>` was saved without its `<propertyset>`.

### More for the owner to decide
No rule forbids these, but they could hurt a user. I saw each one.

- **Stray text in a description is dropped without a word,** outside an `<effectList>`. With one `>`
  too many, as in `<stateVariable sendEvents="yes"> changesOnItsOwn="yes">`, a room that goes from
  20 to 21 is blamed. A step of `0.5` without its tags lets SetTarget(20.3) pass.
- **A query with a selector is never held to an earlier value.** If Get has an `A_ARG_TYPE_…` input,
  such as InstanceID or a zone, and no `<effectList/>`, then Set(5) and a reading of 77 pass. With
  60 variables, 500,000 messages of such polls also took 1.9 GB, against 0.3 GB with the list.
- **The likely cause can go unshown and uncounted.** After the event Target=10, SetTarget(20) is
  accepted and SetTarget(25) is refused, and then come the events 20 and 25. The report blames 25,
  but has no sign of the refused command that asked for it.
- **The top of a range needn't be exercised** if the steps miss the maximum. From 5 to 30 in steps
  of 2, a session that only sets and announces 5 leaves "0 of 3" behaviors never exercised.
- **A goal exercises a value that was never reached.** A shutter at 50 that's sent to 100, and
  stopped before it moves, has exercised Position=100.
- **A `float` is held to r8's precision.** With a step of 0.1, a device that keeps 21.3 in 32 bits
  and announces 21.299999 is blamed. As an r4, that value passes.
- **Error codes are compared as text,** so refusing a valid request with `0601` passes.
- **A response to another action is called an acceptance.** SetTarget(35) answered by a
  GetTargetResponse is reported as "an invalid request was accepted".
