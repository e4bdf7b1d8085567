# Two operators are signed in while the handover report is written.
14:00:00.0 alloc outgoing 96
14:00:02.5 alloc badge 24
14:00:02.6 alloc incoming 96
14:00:02.7 free badge
14:00:03.0 alloc notes 120
14:00:03.1 alloc totals 100
14:00:03.4 alloc report 500
14:00:04.0 free notes
14:00:04.0 free totals
14:00:04.8 free report
14:00:05.0 free outgoing
14:00:09.0 free incoming
