# Notes

## Rules that must always hold
"I" is an apprentice.

1. I'm credited only for time that really passed, however the machine's date is set, and that both
   my supervisor and I vouched for with a later heartbeat, without a timeout or a dropped connection
   in between. I'm credited for all such time in which I had a place.
2. A heartbeat that waited behind its sender's earlier replies never vouches for that wait, beyond
   what `late` allows.
3. No second counts twice for me, whatever connections or supervisors I use, whatever is restored,
   and however the date is set.
4. A supervisor never covers more apprentices than permitted, at any moment.
5. Nobody who arrived after me gets a place before me, and I earn nothing while I wait.
6. Every second that I was ever credited is on my sheet exactly once, and names who supervised it.
   It stops counting only if that supervisor strikes it, and I can read why. Only they can restore
   it, and that never gives me a second that I wasn't credited.
7. Once my supervisor has signed up to a time, my hours under them before it never change, up or
   down, however the date is set.
8. SHEET, REPORT, LOG and both people's TOTAL always agree on which seconds count.
9. I'm never told that I'm earning, and my supervisor is never told so, while either of our sessions
   is interrupted.
10. All the time that's shown as pending can still be credited: it would be, if those who are
    connected sent a heartbeat now.
11. Nobody can act in my name without my token.
12. No reply tells another apprentice anything about my hours.

## Other rules

### Sessions
- Time is counted in whole seconds. A heartbeat that comes exactly at the timeout is in time.
- The timeout is in real seconds, even when the delay is the server's. So if the disk stalls for
  longer than that, sessions end and the lines form afresh.
- The next in line earns from when a silent apprentice's timeout runs out, and not from that
  apprentice's last heartbeat.
- An apprentice may start before their supervisor does, and the line keeps its order while the
  supervisor is away. One who stops or times out, and starts again, joins the end of it.
- The reply to START, BEAT or STOP shows the line as that command left it, but who is connected once
  it has been saved. One that's refused doesn't end an interruption.
- A command has queued if it arrives before the earlier replies on its connection have all been
  sent. The second that `late` allows runs from when the first of those requests was read. Queries
  are never `late`, and nor is anything on the test clock.

### Timesheets
- A signature closes all the time before its `until` to that supervisor's strikes and restores, even
  if it signs no seconds. So struck time that's signed over stays struck, and a RESTORE that
  includes any of it restores nothing at all.
- STRIKE and SIGN go by the server's time, and by who is connected, when they're read.
- REPORT adds up an apprentice's time under all supervisors, whoever asks.
- A reason is trimmed of Unicode spaces too, and keeps the spaces inside it. A tab inside it is a
  control character, but one that's just a zero-width space is accepted.
- The text of a reason stays in the saved data after its time has been restored.

### The roster
- The roster and the tokens are read at startup, and have to list the same people. Each person has
  one role, and a name of up to 64 lower-case letters, digits, dots, dashes and underscores.
- A change to a supervisor's places applies from the restart on, and not to earlier hours.
- An apprentice who leaves the roster or becomes a supervisor keeps their hours, which TOTAL, LOG
  and SHEET give by name. So don't give their name to someone else.
- The hours under a supervisor who leaves the roster or becomes an apprentice stay too, but nobody
  can strike, restore or sign them until that person is a supervisor again.

### The clock
- The clock's range is the years 1970 to 9999 in UTC. So `1970-01-01` is refused east of Greenwich,
  and a local time may be in 1969 or on `10000-01-01`. A date after the year 9999 is ignored while
  the server runs.
- Any request makes the server catch up with the date, even HELLO or one that's refused. A request
  that was read before then may still be saved and answered as of when it was read.
- If the date is before the last time that the server saved, it saves the time that it starts from
  before it listens. So that start fails if the disk is full.
- Data that was saved with the test clock can't be opened with the real one, or the other way round.

### Connections
- A request ends in LF or CR LF, and isn't carried out if it's cut off before that. Spaces or tabs
  separate its words. Each line of a reply ends in LF alone.
- A line may be 1,024 bytes long, so a token of over 1,018 bytes can't be used.
- A connection that drops unnoticed counts as signed in until it's closed for its silence. So it's
  one of its owner's 64, beyond which they get `too_many_connections`, and if they open another in
  that time, the drop costs them nothing.
- A silent connection is closed after a minute if it hasn't signed in, and otherwise after the
  heartbeat timeout and five more minutes. So is one that takes no more of a reply for a minute.
- After 30 wrong tokens, an address on the internet gets one more try every 2 seconds, and otherwise
  `try_later`. Local addresses, such as a proxy's, and tokens of 16 bytes or more aren't held back.
