# Notes

## Open questions
None.

## Rules that must always hold
1. I'm credited only for time that both my supervisor and I vouched for with a later heartbeat,
   without a timeout or a dropped connection in between. I'm credited for all such time in which I
   had a place.
2. No second counts twice for me, however many connections or supervisors I use.
3. A supervisor never covers more apprentices than permitted, at any moment.
4. Nobody who arrived after me gets a place before me, and I earn nothing while I wait.
5. Every second that I was ever credited is on my sheet exactly once, and names who supervised it.
   It stops counting only if that supervisor strikes it, and I can read why.
6. Nobody can act in my name without my token.
7. No reply tells another apprentice anything about my hours.
8. I'm never told that I'm earning, and my supervisor is never told so, while either of our sessions
   is interrupted.
9. All the time that's shown as pending can still be credited: it would be, if those who are
   connected sent a heartbeat now.
10. Once my supervisor has signed up to a time, my hours under them before it never change, up or
    down.
11. SHEET, REPORT, LOG and both people's TOTAL always agree on which seconds count.
12. Only the supervisor who struck my time can restore it.
13. RESTORE never gives me a second that I wasn't credited, or the same one twice.
14. However the machine's date is set, I'm never credited for time that didn't pass, no second
    counts twice, and my signed hours never change.
15. A heartbeat that waited behind its sender's earlier replies never vouches for that wait, beyond
    what `late` allows.

## Other rules
- Time is counted in whole seconds. A heartbeat that comes exactly at the timeout is in time.
- The timeout is in real seconds, even when the delay is the server's. So if the disk stalls for
  longer than that, sessions end and the lines form afresh.
- A silent apprentice's place opens when their timeout runs out. The next in line earns from then,
  and not from the silent one's last heartbeat.
- An apprentice may read their own hours, and any supervisor may read any apprentice's.
- A heartbeat counts from when the server reads it. A command that arrives before the replies to
  earlier requests on its connection have all been sent has queued behind them. It's refused as
  `late` if over a second has passed since the first of those was read, whether the disk or its
  sender held them up. Queries are never refused for that, and nor is anything on the test clock.
- An apprentice may start before their supervisor does. The line keeps its order while the
  supervisor is away, as long as the apprentices keep up their heartbeats.
- An apprentice who stops or times out, and starts again, joins the end of the line.
- A drop doesn't end a session or cost a place, but the time from the last heartbeat before it to
  the first one after it is lost. It counts from when the server notices it.
- The reply to START, BEAT or STOP shows the line as that command left it, but who is connected once
  it has been saved. A command that's refused doesn't end an interruption.
- A dropped connection costs nothing if the same person has another one signed in. That includes one
  that they open before the server notices the drop, which a dead network or a slow disk can delay.
- TOTAL and LOG with a name are always about hours as an apprentice. So a supervisor who has some
  from an earlier roster gets those by name, and the hours supervised from TOTAL alone.
- SIGN closes all the time before its `until` to that supervisor's strikes, even if it signs no
  seconds. A signature can't be undone.
- A signature is final, so struck time that has been signed over can't be restored.
- RESTORE is refused as `signed` only if a second that it would restore is before the sender's
  signature for that apprentice. It then restores nothing, even after the signature. Unlike STRIKE's,
  its period may otherwise begin in signed time.
- No reply shows the reason for time that has been restored, but its text stays in the saved data.
- STRIKE and SIGN go by the server's time, and by who is connected, when they're read. Time that an
  interruption has lost isn't pending, so it doesn't hold them up.
- REPORT adds up an apprentice's time under all supervisors, whoever asks.
- A reason is trimmed of Unicode spaces too, and keeps the spaces inside it. A tab inside it is a
  control character. A line that isn't UTF-8 is an `unknown_command`, even if it begins with STRIKE.
- A reason needn't be readable, so one that's just a zero-width space is accepted.
- The clock's range is the years 1970 to 9999 in UTC. So `1970-01-01` is refused east of Greenwich,
  and a local time may be in 1969 or on `10000-01-01`.
- A person may have 64 connections signed in, counting any that dropped unnoticed and haven't yet
  been closed for their silence. One more gets `too_many_connections`.
- A restart ends every session at its last heartbeat, and the lines form afresh.
- The roster and the tokens are read at startup, and have to list the same people. Each person has
  one role, and a name of up to 64 lower-case letters, digits, dots, dashes and underscores.
- A change to a supervisor's places applies from the restart on, and leaves earlier hours alone.
- Someone who leaves the roster keeps their hours, which a supervisor can still read. So don't give
  their name to someone else. Nobody can strike, restore or sign the hours of a supervisor who has
  left, unless that supervisor is put back.
- Any request makes the server catch up with the date, even HELLO or one that's refused. A request
  that was read before then may still be saved and answered as of when it was read. A date after the
  year 9999 is ignored while the server runs.
- If the date is before the last time that the server saved, it saves the time that it starts from
  before it listens. So that start fails if the disk is full.
- Data that was saved with the test clock can't be opened with the real one, or the other way round.
- After 30 wrong tokens, an address on the internet gets one more try every 2 seconds, and otherwise
  `try_later`. Local addresses, such as a proxy's, and tokens of 16 bytes or more aren't held back.
- A line may be 1,024 bytes long, so a token of over 1,018 bytes can't be used.
- A silent connection is closed after a minute if it hasn't signed in, and otherwise after the
  heartbeat timeout and five more minutes. So is one that takes no more of a reply for a minute.
