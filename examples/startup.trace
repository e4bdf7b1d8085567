# Loading the screens takes large buffers, and little else.
05:00:00.0 alloc config 400
05:00:00.2 alloc screen 512
05:00:00.3 alloc font 480
05:00:00.4 alloc tag 16
05:00:00.9 free font
05:00:01.0 free tag
05:00:01.1 free screen
05:00:01.2 free config
