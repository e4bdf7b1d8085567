# Waves that make a fine search crawl, in which the largest requests are the last to come. The
# columns are as in largest_first.waves.
# bytes  start  length  requests  held
     16     15      35         8    20
     32     20      25         8    20
     64     20      25         5    25
    128     10      15         5    20
    512     75      20         6    35
    128     30      30         6    45
