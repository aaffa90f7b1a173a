# Reviews

## 2027-01-06, at 553361b
**No bug found.** This was tried on the built server:
- 800 random runs of every request, with drops, second connections, kills and changes of places.
  Some 720,000 replies matched a second-by-second model that was written for this review.
- 36 connections at once on the real clock, beating, striking, restoring and signing through five
  kills. No second counted twice, no supervisor went over their places, and the totals agreed.
- Strangers, apprentices asking after each other, requests cut off by a hang-up, odd dates, reasons,
  tokens and rosters, both ends of the clock's range, and the limits on lines and connections.
- 3,000 apprentices under one supervisor, and paging, striking and restoring a sheet of 40,000
  lines. The slowest request that was timed took 0.3 s.
- Data that was cut short, damaged, linked to, replaced while in use or opened twice. It was read
  correctly or refused, except that a last write cut short after a kill is dropped, with a warning.

### For the owner to decide
Each of these is as README.md or NOTES.md says, but could hurt someone. The worst is first.
1. **Should a signature make a mistaken strike permanent?** After the mistaken strike in the RESTORE
   ticket, Sam's `SIGN ann 2027-01-05` gives `OK 0`, which reads as if nothing had happened. But his
   `RESTORE ann 2027-01-04 2027-01-04T16:00:00` then gives `ERR signed`, and Ann's eight hours are
   gone for good. This is the open question in NOTES.md.
2. **Should one start with a wrong date shift every later timesheet?** On a simulated machine, the
   server ran once with the date 30 days ahead, and Sam sent START. The date was put right, and the
   server restarted. Ann's work on 1 March was then on her sheet as 31 March, and her REPORT for the
   real day was `ann 0 0 0`. The clock stays ahead, and no command puts it back.
3. **Who settles the hours of a supervisor who has left?** With Sam off the roster, Sue's RESTORE and
   SIGN of Ann's time under him both give `OK 0`. It stays struck or unsigned unless he's put back.
4. **Should someone who earns nothing keep a place?** For an hour, Ann reconnected for each BEAT and
   Bob waited behind her. Both ended with `OK 0 0`. Her replies were `OK earning sam gap=10`.
5. **Should a stalled server credit time after someone has left?** The server was paused for 10 s, at
   the start of which Ann sent STOP and hung up. After Sam's next BEAT she had 11 s, for a session of
   under one. A heartbeat counts from when it's read, so this can add up to one timeout.
6. **Should a date without dashes be refused?** It's read as a Unix time in 1970. So
   `REPORT 20270104 20270106` shows no hours, and `SIGN ann 20270105` gives `OK 0`.
7. **Should a reason have to be readable?** One that's just a zero-width space (U+200B) is accepted,
   so Ann sees no reason. So is one with a line separator (U+2028) or a change of direction (U+202E).

### What's called proved
In a copy, all nine claims of `reviews.run` were still proved with both of these slips in it. The
program makes neither, and README.md now calls both rules only tested.
- A STRIKE or SIGN of future time moves the saved clock on to its `until`, and succeeds. The claim
  that the time has passed compares it with the clock as that same request leaves it.
- A SIGN also signs in another supervisor's name. No claim says that other signatures stay put.
