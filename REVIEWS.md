# Reviews

## 2027-01-06, at 553361b
**No bug found.** This was tried on the built server:
- 800 random runs of every request, with drops, second connections, kills and changes of places.
  Some 720,000 replies matched a second-by-second model that was written for this review.
- 36 connections at once on the real clock, beating, striking, restoring and signing through five
  kills. No second counted twice, no supervisor went over their places, and the totals agreed.
- Strangers, apprentices asking after each other, requests cut off by a hang-up, odd dates, reasons,
  tokens and rosters, both ends of the clock's range, and the limits on lines and connections.
- 3,000 apprentices under one supervisor, and paging, striking and restoring a sheet of 40,000
  lines. The slowest request that was timed took 0.3 s.
- Data that was cut short, damaged, linked to, replaced while in use or opened twice. It was read
  correctly or refused, except that a last write cut short after a kill is dropped, with a warning.

### For the owner to decide
Each of these is as README.md or NOTES.md says, but could hurt someone. The worst is first.
1. **Should a signature make a mistaken strike permanent?** After the mistaken strike in the RESTORE
   ticket, Sam's `SIGN ann 2027-01-05` gives `OK 0`, which reads as if nothing had happened. But his
   `RESTORE ann 2027-01-04 2027-01-04T16:00:00` then gives `ERR signed`, and Ann's eight hours are
   gone for good. This is the open question in NOTES.md.
2. **Should one start with a wrong date shift every later timesheet?** On a simulated machine, the
   server ran once with the date 30 days ahead, and Sam sent START. The date was put right, and the
   server restarted. Ann's work on 1 March was then on her sheet as 31 March, and her REPORT for the
   real day was `ann 0 0 0`. The clock stays ahead, and no command puts it back.
3. **Who settles the hours of a supervisor who has left?** With Sam off the roster, Sue's RESTORE and
   SIGN of Ann's time under him both give `OK 0`. It stays struck or unsigned unless he's put back.
4. **Should someone who earns nothing keep a place?** For an hour, Ann reconnected for each BEAT and
   Bob waited behind her. Both ended with `OK 0 0`. Her replies were `OK earning sam gap=10`.
5. **Should a stalled server credit time after someone has left?** The server was paused for 10 s, at
   the start of which Ann sent STOP and hung up. After Sam's next BEAT she had 11 s, for a session of
   under one. A heartbeat counts from when it's read, so this can add up to one timeout.
6. **Should a date without dashes be refused?** It's read as a Unix time in 1970. So
   `REPORT 20270104 20270106` shows no hours, and `SIGN ann 20270105` gives `OK 0`.
7. **Should a reason have to be readable?** One that's just a zero-width space (U+200B) is accepted,
   so Ann sees no reason. So is one with a line separator (U+2028) or a change of direction (U+202E).

### What's called proved
In a copy, all nine claims of `reviews.run` were still proved with both of these slips in it. The
program makes neither, and README.md now calls both rules only tested.
- A STRIKE or SIGN of future time moves the saved clock on to its `until`, and succeeds. The claim
  that the time has passed compares it with the clock as that same request leaves it.
- A SIGN also signs in another supervisor's name. No claim says that other signatures stay put.

## 2027-01-06, at 24859cf
**One bug found.** This review looked where the one above didn't.

### Bug: a command that waits behind unread replies isn't `late`, and credits time after a STOP
**Input.** Use fresh data, the real clock and a timeout of 30. Sam has one place, and the
apprentices are `ann` and `apprentice000` to `apprentice498`.
1. Sam sends START, and Ann sends `START sam`.
2. Sam sends `REPORT 0 2030-01-01` 60 times, 50 ms apart, and then STOP, at 3 s. He reads nothing.
3. Ann sends BEAT every 5 s. At 23 s, Sam reads his replies. Ann then sends BEAT and TOTAL.

**The right answer.** Either the STOP counts at 3 s, and Ann has 3 seconds, or it gets `ERR late`
and vouches for nothing. README.md gives `late` when "you sent this command without waiting for
earlier replies, and those took over a second", and NOTES.md has the same rule.

**What it did,** in three runs of three. Ann was told `OK earning sam` 20 s after Sam sent STOP. His
STOP then gave `OK off`, and her TOTAL was `OK 23 0 sam=23`, though he sent nothing after 3 s. A
BEAT in place of the STOP credits the same. If he reads at 3 s, her TOTAL is `OK 3 0 sam=3`.

One long reply is enough. Ann started, asked for a SHEET of 1,000 lines with 400-byte reasons, sent
STOP at 0.3 s, and read the replies 20 s later. She got `OK off`, and 20 seconds.

It should be rare. With default sockets on loopback, it happened with 450 KB unread, and not with
250 KB. With an 8 KB receive buffer, 150 KB was enough. Unlike in question 5 above, the server wasn't
stalled, and the command was queued behind others on its own connection.

### What else was tried
All of this gave the right answers, on the built server:
- Data saved by three earlier builds (8309528, 2232637 and 7d179df), killed or stopped, and then
  struck, restored and signed by this one. On going back, the two builds without strikes refused it.
- Writes that failed on and off while 27 people sent commands at once. Through some 5,600 replies of
  `ERR down`, each sent again, every total was exact, and still was after a kill.
- 400 apprentices who rotate among 40 supervisors, for 1.46 million spans. A REPORT of it all took
  0.2 s, and a restart 1.7 s. Forty reports at once didn't hold up a heartbeat, and strikes that
  were sent just before a SIGTERM were kept.
- One apprentice flooding 64 connections, which delayed others by 0.05 s at most, and 300 strangers
  with half a line each on a server with 256 files, who shut nobody out.
- The longest timeout, and 0 or 2,147,483,648 places.

### For the owner to decide
These go on from the seven above, which are still open.

8. **Should the server notice that its clock has fallen behind?** It reads the date only at startup,
   as NOTES.md says. On a simulated machine, the date moved from 1 to 3 March while it ran, as when
   a clock is corrected after booting. Ann's next work was on her sheet as 1 March, her REPORT for
   the real time was `ann 0 0 0`, and Sam's SIGN up to a time already past gave `ERR unsettled`.
9. **Should a blank line close the connection?** Sam sent an empty line, as by pressing Enter twice
   in `nc`. He got `ERR unknown_command` and was cut off, and Ann lost her 20 pending seconds.
10. **Will one supervisor ever have thousands in line?** After 3,000 under Sam had all timed out, one
    BEAT from each took 49 s in all, against 0.9 s while they were live. TOTAL was as slow. Sue and
    her apprentice were beating every 5 s, but waited 47 s for a reply, and lost their sessions.
    With 1,000 in line the TOTALs took 1.6 s, so this isn't counted as a bug.

## Since then
The owner has settled questions 1, 3, 4, 5, 7 and 10 as built. The bug above is fixed, and questions
2, 6, 8 and 9 led to changes, which README.md describes.
