# Workshop hours

Apprentices in a training workshop need practical hours that a supervisor has vouched for. This TCP
server keeps those hours. It credits an apprentice only while their supervisor is also connected and
has room to oversee them, and it gives each apprentice a timesheet for the supervisor to sign.

Both people send regular *heartbeats*, and each heartbeat vouches for the time since its sender's
previous one. Time in which an apprentice has a place is *pending* until both they and their
supervisor have vouched for it. Then it's *credited*, and saved for good. If someone's heartbeats
stop, the pending time after their last one is dropped. The supervisor can later *strike* credited
time that was wrong, *restore* what they struck by mistake, and *sign* off the rest.

## From a roster to a signed timesheet
Build the server, write the roster, give each person a secret token, and start it. In the roster,
`places` is how many apprentices a supervisor may oversee at once. To keep this example short, an
hour may pass between heartbeats, and the server uses a test clock, which moves only when it's told
to.

```sh
stet build
cat > roster.json <<'END'
{
  "heartbeat_timeout_seconds": 3600,
  "supervisors": [{"name": "sam", "places": 1}],
  "apprentices": ["ann", "bob"]
}
END
export TOKENS=sam:sams-example-token,ann:anns-example-token,bob:bobs-example-token
tmp/main --listen 127.0.0.1:7000 --roster roster.json --data demo --test-clock
```

Each line below shows who sends it, what they type, and the server's reply. Give each person a
terminal of their own, run `nc 127.0.0.1 7000` there, and send their HELLO within a minute.

```text
sam: HELLO sams-example-token -> OK sam supervisor 3600
ann: HELLO anns-example-token -> OK ann apprentice 3600
bob: HELLO bobs-example-token -> OK bob apprentice 3600
```

Sam moves the clock to 08:00 on 4 January 2027, and everyone starts. Sam has only one place, so Bob
has to wait.

```text
sam: ADVANCE 1799049600 -> OK 1799049600
sam: START              -> OK supervising earning= waiting=
ann: START sam          -> OK earning sam
bob: START sam          -> OK waiting sam 1
```

An hour later, Ann's 3,600 seconds are pending until Sam has sent a heartbeat too. Bob gives up, and
the other two stop at 10:00.

```text
sam: ADVANCE 3600 -> OK 1799053200
ann: BEAT         -> OK earning sam
ann: TOTAL        -> OK 0 3600
sam: BEAT         -> OK supervising earning=ann waiting=bob
ann: TOTAL        -> OK 3600 0 sam=3600
bob: STOP         -> OK off
sam: ADVANCE 3600 -> OK 1799056800
ann: STOP         -> OK off
sam: STOP         -> OK off
```

Ann took a break from 09:00 to 09:15. Sam strikes the whole hour by mistake, restores the part that
she worked, and signs. Ann then reads her timesheet.

```text
sam: STRIKE ann 2027-01-04T09:00:00 2027-01-04T10:00:00 tea break -> OK 3600
sam: RESTORE ann 2027-01-04T09:15:00 2027-01-04T10:00:00          -> OK 2700
sam: SIGN ann 2027-01-04T10:00:00                                 -> OK 6300
ann: SHEET ann 2027-01-04 2027-01-05                              -> OK 3
       2027-01-04T08:00:00 2027-01-04T09:00:00 sam signed
       2027-01-04T09:00:00 2027-01-04T09:15:00 sam struck tea break
       2027-01-04T09:15:00 2027-01-04T10:00:00 sam signed
```

To run the example again, stop the server and delete the folder `demo`.

## Running it in a workshop
Build it with `stet release`, which writes out/main. Leave out `--test-clock`, choose a short
timeout such as 30 seconds, and make each token with `openssl rand -hex 16`. The hours are kept in
the folder that `--data` names, or else in ./data. Connections aren't encrypted, so use a network
that you trust, or a TLS proxy.

**Check the machine's date before anyone works or signs,** since hours that are saved under a future
date hold the server's clock ahead. See [A wrong date](#a-wrong-date).

The roster may also have `utc_offset_minutes`, a whole number from -720 to 840 that says how far
local time is ahead of UTC. It defaults to 0. **There's no daylight saving:** the one offset applies
to every date, so changing it also changes how earlier hours are shown.

A restart keeps the hours and ends every session at its last heartbeat, so the lines form afresh.
The server exits with code 2 for a bad setting, 3 if another server is using its data, 4 if that
data is damaged, and 1 for any other failure.

## The protocol
Each request is a line, and gets `OK …` or `ERR reason`. Amounts are in seconds, and times are Unix
times, except on timesheets. A session belongs to a person, and all of their connections share it.
An apprentice may read their own hours, and any supervisor may read any apprentice's.

**If you write a client, keep its connection open.** Time across a dropped connection is never
credited, so a client that reconnects for each heartbeat holds a place and earns nothing.

| Request | Reply | |
|-|-|-|
| `HELLO token` | `OK name role timeout` | Signs in, and has to come first. The token is the rest of the line. |
| `START`, `START supervisor` | a status | Starts a supervisor's session, or an apprentice's. If that session is already live, it's a heartbeat. |
| `BEAT` | a status | A heartbeat. Send a few in each timeout. |
| `STOP` | `OK off` | A last heartbeat, which ends the session. |
| `STATUS` | a status | Isn't a heartbeat. |
| `TOTAL [apprentice]` | `OK credited pending name=credited …` | An apprentice's hours, by supervisor. With no name, it's your own, which for a supervisor are the hours supervised, by apprentice. |
| `LOG apprentice [time]` | `OK n`, and n lines of `from until supervisor` | Credited spans that begin at `time` or later, 1,000 at most. For more, ask again with the last `until`. |
| `SHEET apprentice from until` | `OK n`, and n lines of `from until supervisor state` | Credited time in the period, oldest first, in 1,000 lines at most. For more, ask again from the last `until`. The state is `unsigned`, `signed`, or `struck` and its reason. |
| `REPORT from until` | `OK n`, and n lines of `apprentice signed unsigned struck` | Seconds in the period, in name order. A supervisor gets every apprentice on the roster, and anyone else with time in it. An apprentice gets their own line. |
| `STRIKE apprentice from until reason` | `OK n`, the seconds newly struck | Strikes the apprentice's time under you in the period. The reason is the rest of the line. It's required, and has no control characters. |
| `RESTORE apprentice from until` | `OK n`, the seconds newly restored | Gives back the apprentice's time in the period that you struck. |
| `SIGN apprentice until` | `OK n`, the seconds newly signed | Signs off all the apprentice's unstruck time under you before `until`. |
| `ADVANCE seconds` | `OK time` | Moves the test clock, which starts at 0 and otherwise stands still. |

A status is `OK off`, `OK earning sam`, `OK waiting sam 1` (first of those who wait),
`OK paused sam`, `OK unsupervised sam` (Sam has no session) or
`OK supervising earning=ann waiting=bob,cat`.

### Timesheets
In SHEET, REPORT, STRIKE, RESTORE and SIGN, a time is a Unix time, a local time such as
`2027-01-04T16:00:00`, or `2027-01-04` for the start of that local day. A time of exactly eight
digits, such as `20270104`, gets `ERR bad_arguments`, and any other number is a Unix time. A period
includes `from`, but not `until`. None of the five needs a session or is a heartbeat.
- Struck time stays on the sheet with its first reason. TOTAL and LOG answer as if it had never been
  credited, and nobody who was waiting gains it.
- Restored time counts as if it had never been struck, so it loses its reason and can be struck
  again. RESTORE's period may cover several strikes or part of one, and leaves other time alone.
- Once you've signed up to a time, the apprentice's hours under you before it never change. So
  strike and restore first, and then sign. **A signature can't be undone.**

### Refusals
| Reason | |
|-|-|
| `no_session` | You never started, or you stopped or timed out. Send START. |
| `stop_first` | You have a session with another supervisor. |
| `not_allowed` | You asked for another apprentice's hours, sent STRIKE, RESTORE or SIGN as an apprentice, or sent ADVANCE to the real clock. |
| `not_an_apprentice` | You named a supervisor who has no hours as an apprentice. For the hours that you've supervised, send TOTAL with no name. |
| `signed` | STRIKE's `from` is before a time up to which you've signed for that apprentice, or RESTORE would give back a second before it. To restore the rest, begin the period at that time. |
| `unsettled` | STRIKE's or SIGN's `until` is in the future, or it covers time that's still pending between you and the apprentice. |
| `bad_arguments` | This includes an impossible date, a time outside the clock's range, and `from` after `until`. |
| `already_signed_in`, `no_such_supervisor`, `no_such_person` | As they say. |
| `late` | You sent this command without waiting for earlier replies, and those took over a second, perhaps because you weren't reading them. It wasn't carried out, so send it again. |
| `down` | The command may or may not have been saved. START, BEAT, STOP, STRIKE, RESTORE and SIGN are safe to send again. |
| `unknown_command` | The line isn't a command, which includes one that's blank or isn't UTF-8. Once you've signed in, it changes nothing, and the connection stays open. |
| `too_long`, `hello_first`, `bad_token`, `try_later`, `too_many_connections`, `full` | These close the connection, as does any error before you've signed in. |

## Finer points
NOTES.md has the rules that must always hold, and the smaller ones that aren't given here.

### Dropped connections
A drop doesn't end a session or cost a place, but the time from the last heartbeat before it to the
first one after it is lost. It counts from when the server notices it, and costs nothing if the same
person has another connection signed in.

A session is *interrupted* from when its owner's last signed-in connection ends until their next
heartbeat, or until it times out. Signing in again isn't enough to end that.
- An apprentice who has a place is *paused* while their session or their supervisor's is
  interrupted. A supervisor's status then lists them in a last field, in line order, as in
  `OK supervising earning=cat waiting=bob paused=ann,dan`.
- The START, BEAT or STOP that ends an interruption adds ` gap=N` at the very end of its reply,
  unless N is 0. N is the seconds since its sender's previous heartbeat, which it doesn't vouch for.
- Pending time leaves out whatever comes after an interrupted session's last heartbeat. The time
  before that stays pending while the other person can still vouch for it.

### A wrong date
The server's clock starts at the machine's date. If any credited time, struck or not, or any
signature ends later, it starts at the latest such end instead, and warns on standard error if
that's over 60 seconds ahead. No command puts the clock back.

If the date gets over 60 seconds ahead of the server's time while it runs, the server catches up
before it answers a request. That counts as a timeout for every session, however long the timeout
is, but connections stay signed in. A smaller difference, or a date that's set back, changes nothing
until a restart. The date never affects the test clock.

### Limits
- A heartbeat counts from when the server reads it. So a server that stalls can credit up to one
  timeout after someone has left.
- Requests get very slow once thousands in one supervisor's line have timed out. With 3,000, one
  BEAT from each took 49 s in all, against 0.9 s while they were live, and people in another line
  waited long enough to lose their sessions. With 1,000, one TOTAL from each took 1.6 s in all.
- Heartbeats wait while a STRIKE or RESTORE is saved, which takes about 0.2 s for every 10,000 lines
  of the sheet that it covers. Do a much longer stretch than that in parts.

## What's proved, checked and tested
Each rule below has one of three marks.
- **Proved** means that `stet prove` shows it for every input.
- **Checked** means that the server tests it on every change, and doesn't save one that breaks it.
- **Only tested** means that tests try it, and nothing more.

A proof covers only what its row says, so the rows that are only tested name the work around it. The
proofs start from empty data. They trust Stet's store and its check of a token, and say nothing of
data that was edited by hand.

### Earning hours
The proofs here are about one supervisor's line of apprentices (src/bench.stet).

| Rule | Mark |
|-|-|
| A second is credited exactly when the apprentice had a place in it and both people's heartbeats have vouched for it. So nothing that's due is lost, and nobody earns while they wait. | Proved |
| A heartbeat vouches for just its sender's time since their previous one in that session. That's never longer than the timeout, and is nothing if they've been disconnected in between. | Proved |
| The first in line hold the places, and only while the supervisor has a session. A newcomer joins at the end, and nobody overtakes. | Proved |
| As time passes, exactly those sessions end that have been silent for longer than the timeout. | Proved |
| An apprentice is earning exactly when they have a place and neither session is interrupted, and only then does their status begin `OK earning`. | Proved |
| A second is pending exactly when it isn't credited yet, but would be after a heartbeat from everyone who's connected. None is pending twice. | Proved |
| A gap is all of the time since a heartbeat that the next one doesn't vouch for. | Proved |
| Each request reaches the right line, with the right time and the latest connections. START and STOP begin and end the right session, and an apprentice has one supervisor at a time. | Only tested |
| A silent apprentice's place opens at the moment when their timeout runs out. | Only tested |
| A command that queues behind a slow disk or unread replies doesn't vouch for the wait, and a client who reads each whole reply before it sends again is never late. | Only tested |

### Saved hours
See src/state.stet and src/commands.stet for the proofs, and src/ledger_rules.stet for the checks.

| Rule | Mark |
|-|-|
| Each second that's credited is saved once, and no other time is added. | Proved |
| No command gives a second to more apprentices than the roster allows their supervisor. A restart can't get round that, since hours from an earlier run are never added to. | Proved |
| No credited second is removed or given to someone else: it either counts or is kept as struck. Each total is the sum of the spans that count. | Proved and checked |
| No second counts twice for an apprentice under one supervisor. | Proved and checked |
| No second counts twice for an apprentice across all supervisors and restarts. | Checked |
| A restart reads back the hours and the time, and ends every session. The proofs assume this. | Only tested |
| The hours stay right when clients act at once, and through crashes and disk failures. | Only tested |

### Striking, restoring and signing
See src/reviews.stet for the proofs, and src/ledger_rules.stet for the checks.

| Rule | Mark |
|-|-|
| STRIKE, RESTORE and SIGN succeed only for a supervisor, and no other command changes a strike or a signature. | Proved |
| A STRIKE or RESTORE changes what counts only for its apprentice, under its sender and within its period. So only the supervisor who struck some time can restore it. | Proved |
| The apprentice's total under the sender falls, or rises, by the seconds that a STRIKE or RESTORE reports. A SIGN doesn't change what counts. | Proved |
| A RESTORE takes no second away, and makes none count more often than it was credited. | Proved |
| A STRIKE or SIGN never covers time that's still pending between its sender and the apprentice. | Proved |
| No STRIKE, RESTORE or SIGN takes a signature back, or changes which seconds count before one. | Proved and checked |
| No later heartbeat adds to signed hours. | Checked |
| Struck time has a reason, and keeps it until it's restored. | Checked |
| A STRIKE or SIGN is refused for time that's still to come, and none of the three is refused without cause. | Only tested |
| A supervisor's signature for an apprentice moves on only when they send SIGN for that apprentice, and SIGN reports the right number of seconds. | Only tested |
| A STRIKE takes all that it should, and a RESTORE gives back all that it should and joins it to the time beside it. | Only tested |

### The clock
See src/timekeeper.stet, src/clock_start.stet and src/floor.stet.

| Rule | Mark |
|-|-|
| However the date is set during a run, the server's time moves on by just the time that passes, to the second, except when it catches up. | Proved |
| It catches up exactly when the date is over 60 seconds ahead, counted in milliseconds, for dates up to the year 9999. | Proved |
| Every session ends when the supervisors' lines are told that the clock has caught up since they last saw it. | Proved |
| When a start takes the saved time back, that's never to before the end of any credited time, struck or not, or of any signature. | Proved |
| Each request tells the lines when the clock has caught up. | Only tested |
| A start takes the saved time back as far as it may, begins at the right time, and warns when it should. | Only tested |

### Who can do and see what
See src/talk.stet, src/floor.stet, src/presence.stet, src/queries.stet and src/privacy.stet.

| Rule | Mark |
|-|-|
| Every request is passed on as from the owner of the token that its connection signed in with, and a line takes each heartbeat as that person's alone. So an apprentice can't vouch in their supervisor's place. | Proved |
| Someone counts as disconnected exactly when the count of their signed-in connections falls to 0. Nobody is counted as having more than 64, and nobody with fewer is refused for that. | Proved |
| TOTAL, LOG and SHEET with a name are answered exactly when the asker is that person or a supervisor, and that person is an apprentice or has a total as one. | Proved |
| What STATUS, TOTAL, LOG, SHEET and REPORT tell an apprentice, refusals included, uses no saved hours but those that are looked up under their own name. | Proved |
| A connection is counted for just as long as it's open. | Only tested |
| A former apprentice's total is found, even if all of it is struck, and each refusal gives the right reason. | Only tested |
| An apprentice's lookups find nobody else's hours, and other people's hours don't affect their pending time or their other replies. | Only tested |

Nothing covers what an apprentice could learn from how long a reply takes, and a place in line does
show how many are waiting ahead.

### Replies and input
| Rule | Mark |
|-|-|
| The replies give the right totals, pending time, gaps, lists and places in line. SHEET shows each second once, and agrees with REPORT, LOG and TOTAL. | Only tested |
| The roster, local times and reasons are read and written correctly, and a long sheet comes in the right pages. | Only tested |
| The right errors close a connection, and the limits hold on lines, silence, guessing tokens and the server's connections in all. | Only tested |

The replies are compared with a second-by-second model (src/model.tests), through strikes, restores,
signatures, drops, restarts, and changes of roster and of the date. That's done in memory on both
clocks, and against the whole server on the test clock.

To run all the proofs and tests, use `stet prove --thorough` and `stet test --thorough --scripts`.
