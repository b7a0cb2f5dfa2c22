# Reviews

## 2027-01-08, at b3a4bd9
Two bugs were found, both on the built program. I tried:

- About 500,000 drawn sessions of one variable, travelling or not, honest or with a planted fault,
  against a model of my own. They had lost and overdue replies and late events, with unique ids,
  reused ids or none. No honest device was blamed. With unique ids, no fault passed or was reported
  late, and the supporting messages were enough in all 29,000 reports that I replayed.
- Late replies and reused ids where two variables meet (bug 1).
- 160 simulated endurance runs of 200,000 messages (bug 2), and a plain session of five million
  (33 s).
- Odd spellings of numbers, the ends of the widest types on a travelling variable, other encodings,
  and files that are empty, cut short, doubled or nested. None caused a panic.

### Bug 1: the report blames the wrong variable, on a reply that may be late
Check this with `-d examples/shutter.xml`:

```xml
<session>
<event><Position>0</Position><Locked>0</Locked></event>
<request><SetLock><NewLocked>1</NewLocked></SetLock></request>
<reply><SetLockResponse/></reply>
<request><SetPosition><NewPosition>0</NewPosition></SetPosition></request>
<request><SetPosition><NewPosition>100</NewPosition></SetPosition></request>
<reply><SetPositionResponse/></reply>
<quiet/>
</session>
```

**The right answer** is "no event announced that Locked went from 0 to 1" at line 8, with `action
SetPosition` and `value Position=100` listed as never exercised. Line 7 may be a late reply to line
5, and line 6 may have been lost, so nothing shows that Position did wrong. README.md says that if a
contradiction doesn't stand without such replies, they're taken as lost and exercise nothing, and
the one that then stands is reported (rules 5 and 9).

**The program** reports "no event announced that Position went from 0 to 100", from lines 2, 6, 7
and 8. It shows neither the real fault nor line 5, gives no warning, and counts SetPosition and
Position=100 as exercised. Yet with the lock's event added, it says of the very same Position
messages that it "can't tell whether this is a contradiction".

It also happens with a wrong value, and with an overdue reply whose id is reused. Here the refusal
may be a proper one to line 4, so the answer is "Locked is reported as 1, but should be 0". The
program says "Position is reported as 60, but should be 0".

```xml
<session>
<event><Position>0</Position><Locked>0</Locked></event>
<request id="1"><SetPosition><NewPosition>60</NewPosition></SetPosition></request>
<request id="1"><SetPosition><NewPosition>105</NewPosition></SetPosition></request>
<request id="2"><GetPosition/></request>
<reply id="1"><Fault><errorCode>501</errorCode></Fault></reply>
<event><Position>60</Position><Locked>1</Locked></event>
</session>
```

### Bug 2: an honest shutter's endurance run takes minutes
The shutter goes up and down while the bench polls it. It announces every ninth position, and those
events come between a GetPosition and its reply. Check this script's output with
`-d examples/roller.xml`:

```python
print("<session><event><Position>0</Position></event>")
for n in range(160_000):
    at = [25, 50, 75, 100, 75, 50, 25, 0][n % 8]
    if n % 4 == 0:
        goal = f"<NewPosition>{0 if n % 8 else 100}</NewPosition>"
        print(f"<request><SetPosition>{goal}</SetPosition></request>")
        print("<reply><SetPositionResponse/></reply>")
    print("<request><GetPosition/></request>")
    if n % 9 == 8: print(f"<event><Position>{at}</Position></event>")
    output = f"<CurrentPosition>{at}</CurrentPosition>"
    print(f"<reply><GetPositionResponse>{output}</GetPositionResponse></reply>")
print("</session>")
```

**The right answer** is a pass in a few seconds. README.md gives about 5 s for an endurance run of a
million messages, and only warns of minutes where unanswered commands leave many goals open. Here
there are two goals, and every request is answered. With each event just after the reply, the same
417,778 messages take 2.3 s.

**The program** passes it after nearly 4 minutes. Half as many messages took 59 s, and I stopped a
million after 500 s. A shutter that announces every position, but whose events are missing for a
quarter of the run, is slow too: 260,001 messages took 129 s, against 1.6 s.

### For the owner to decide
README.md or NOTES.md allows each of these, but they could hurt a user. I saw each one.

A faulty device isn't blamed:

- **A session passes though nothing worked,** if every request is refused with 501 or a bare
  `<Fault/>`, or if none is answered and the device only sent an empty `<event/>`.
- **A certain fault is left undecided** (exit 2) if it's in a reply that may be late. Without ids,
  one lost reply in a run of GetTemperature puts the rest of the run in doubt, so a reading of 999
  fifty polls later isn't reported. Nor is accepting SetTarget(35) that was sent twice.
- **A reply that may be late counts as the latest request's in a pass.** SetTarget(35),
  SetTarget(30) and one acceptance pass without a warning, and exercise Target=30.
- **A wrong or missing first event passes** if the variable wasn't read first: SetTarget(20) is
  accepted, and then comes the event Target=25, or just a `<quiet/>`.
- **A shutter that never moves passes** if the session has no `<quiet/>` after the command.
- **An unanswered command may be left half done.**
- **Dates, times, URIs and the like aren't examined,** so `banana` is a valid dateTime.
- **`<X_step>` for `<step>`** lets a value off the step pass.

An honest device is blamed:

- **A shutter** is moved by hand, or is still travelling when the session begins.
- **An event** is left over from before the session.
- **The description** ties an output such as OldTarget to Target, or has the slip
  `m:changesOnitsOwn`.

Overdue replies:

- **They aren't always passed over,** as the ticket asks (the open question in NOTES.md). One that
  accepts SetTarget(35) is blamed. An event Target=20 is blamed for clashing with an overdue reading
  of 25 that comes after it, though the session passes if it's cut short at that event.
- **A retry with the same id still loses the run.** If both replies come after the retry, the
  session is unreadable: "no request is waiting for this reply".
- **A report can call a request "never answered"** though its overdue reply is in the file.
