# Alarms arrive faster than they're acknowledged.
16:42:07.1 alloc alarm1 28
16:42:07.2 alloc alarm2 28
16:42:07.3 alloc alarm3 28
16:42:07.4 alloc alarm4 28
16:42:07.5 alloc alarm5 28
16:42:07.6 alloc alarm6 28
16:42:07.7 alloc alarm7 28
16:42:15.1 free alarm1
16:42:15.2 free alarm2
16:42:15.3 free alarm3
16:42:15.4 free alarm4
16:42:15.5 free alarm5
16:42:15.6 free alarm6
16:42:15.7 free alarm7
