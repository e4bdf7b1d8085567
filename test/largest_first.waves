# Waves that make a fine search crawl, in which the largest requests are among the first to come.
# A wave's requests come evenly over its length, and each is held for the same time. Times are in
# seconds. A test multiplies the requests by its own scale.
# bytes  start  length  requests  held
     32     25       5        11    25
     64     55      15         2    60
    128     50      20         2    60
    256     95      40         7    30
    512     25      30         9    20
    128     90      25         6    50
     32     25      30        12    25
