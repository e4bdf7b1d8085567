// The report with `--margin`.
import server/scenarios { CommandResult, run_command, write_file }
import ../samples
import ./helpers { with_tool }

test "a margin's table takes the place of the advice" with scenarios {
  stdout = """
    trace  requests  never freed
    boot          2            2
    flood         7            7

    block size  own peak  recommended  bytes
            32         7            5    160
           512         2            2   1024

    bytes for own peaks   1248
    bytes recommended     1184
    bytes saved             64
    lower bound in bytes  1184
    candidates tried        22

    Recommended with a margin of 25%:
    block size  blocks  bytes
            32       7    224
           512       3   1536
         total      10   1760

    32-byte pool, with 4 instead of 5:
      refused at flood:7: alloc a7 28
        live requests: 6 x 32

    512-byte pool, with 1 instead of 2:
      refused at boot:2: alloc font 500
        live requests: 1 x 512
      refused at flood:7: alloc a7 28
        live requests: 6 x 32

    """
  with_tool(() => {
    write_file("boot", "alloc config 400\nalloc font 500\n")
    write_file("flood", samples.allocs("a", 7, 28))
    expect run_command("--sizes 32,512 --margin 25 boot flood") == CommandResult { stdout }
  })
}

test "a margin is rounded up, and an empty pool stays empty" with scenarios {
  stdout = """
    trace  requests  never freed
    flood        21           21

    block size  own peak  recommended  bytes
            32        10           10    320
            64         0            0      0
           128        11           11   1408
           512         0            0      0

    bytes for own peaks   1728
    bytes recommended     1728
    bytes saved              0
    lower bound in bytes  1728
    candidates tried        39

    Recommended with a margin of 10%:
    block size  blocks  bytes
            32      11    352
            64       0      0
           128      13   1664
           512       0      0
         total      24   2016

    32-byte pool, with 9 instead of 10:
      refused at flood:21: alloc row11 100
        pool last found empty at flood:10: alloc a10 28
        live requests: 10 x 32, 10 x 128

    64-byte pool needs no blocks.

    128-byte pool, with 10 instead of 11:
      refused at flood:21: alloc row11 100
        live requests: 10 x 32, 10 x 128

    512-byte pool needs no blocks.

    """
  with_tool(() => {
    write_file("flood", samples.allocs("a", 10, 28) + samples.allocs("row", 11, 100))
    expect run_command("--margin 10 --sizes 128,32,64,512 flood") == CommandResult { stdout }
  })
}

test "a margin works with + and --startup" with scenarios {
  stdout = """
    trace    requests  never freed
    boot            1            1
    shift           2            3
    + flood         2            4
    calm            1            2

    block size  own peak  recommended  bytes
            32         3            3     96
           128         1            1    128

    bytes for own peaks   224
    bytes recommended     224
    bytes saved             0
    lower bound in bytes  224
    candidates tried        5

    Recommended with a margin of 100%:
    block size  blocks  bytes
            32       6    192
           128       2    256
         total       8    448

    32-byte pool, with 2 instead of 3:
      refused at flood:3: alloc a2 28
        after shift
        live requests: 2 x 32, 1 x 128

    128-byte pool, with 0 instead of 1:
      refused at shift:2: alloc log 96
        live requests: 2 x 32
      refused at calm:1: alloc trend 120
        live requests: 1 x 32

    """
  with_tool(() => {
    write_file("boot", "alloc clock 16\n")
    write_file("shift", "alloc badge 24\nalloc log 96\n")
    write_file("flood", "free clock\nalloc a1 28\nalloc a2 28\n")
    write_file("calm", "alloc trend 120\n")
    expect run_command("--sizes 32,128 --startup boot shift + flood calm --margin 100")
      == CommandResult { stdout }
  })
}

test "a margin of 0 still gets its table" with scenarios {
  stdout = """
    trace  requests  never freed
    shift         2            1

    block size  own peak  recommended  bytes
            32         1            1     32
           128         1            1    128

    bytes for own peaks   160
    bytes recommended     160
    bytes saved             0
    lower bound in bytes  160
    candidates tried        3

    Recommended with a margin of 0%:
    block size  blocks  bytes
            32       1     32
           128       1    128
         total       2    160

    32-byte pool, with 0 instead of 1:
      refused at shift:2: alloc log 96
        pool last found empty at shift:1: alloc badge 24
        live requests: 1 x 32

    128-byte pool, with 0 instead of 1:
      refused at shift:2: alloc log 96
        live requests: 1 x 32

    """
  with_tool(() => {
    write_file("shift", "alloc badge 24\nalloc log 96\nfree badge\n")
    expect run_command("--sizes 32,128 --margin 0 shift") == CommandResult { stdout }
  })
}

test "a pool may get more than its percentage, and the table doesn't mark it" with scenarios {
  stdout = """
    trace  requests  never freed
    boot          7            7
    flood        13            7

    block size  own peak  recommended  bytes
            32         6            1     32
           128         3            3    384
           512         3            3   1536

    bytes for own peaks   2112
    bytes recommended     1952
    bytes saved            160
    lower bound in bytes  1952
    candidates tried        33

    Recommended with a margin of 10%:
    block size  blocks  bytes
            32       3     96
           128       4    512
           512       4   2048
         total      11   2656

    32-byte pool, with 0 instead of 1:
      refused at boot:7: alloc f512_2 512
        pool last found empty at boot:1: alloc f32_0 32
        live requests: 1 x 32, 3 x 128, 2 x 512
      refused at flood:11: alloc r10 32
        live requests: 5 x 32, 1 x 128

    128-byte pool, with 2 instead of 3:
      refused at boot:7: alloc f512_2 512
        pool last found empty at boot:4: alloc f128_2 128
        live requests: 1 x 32, 3 x 128, 2 x 512
      refused at flood:11: alloc r10 32
        live requests: 5 x 32, 1 x 128

    512-byte pool, with 2 instead of 3:
      refused at boot:7: alloc f512_2 512
        live requests: 1 x 32, 3 x 128, 2 x 512
      refused at flood:11: alloc r10 32
        live requests: 5 x 32, 1 x 128

    """
  with_tool(() => {
    write_file(
      "boot",
      """
        alloc f32_0 32
        alloc f128_0 128
        alloc f128_1 128
        alloc f128_2 128
        alloc f512_0 512
        alloc f512_1 512
        alloc f512_2 512

        """,
    )
    write_file(
      "flood",
      """
        alloc r0 32
        alloc r1 32
        alloc r2 32
        alloc r3 32
        alloc r4 32
        alloc r5 32
        free r1
        alloc r7 128
        free r3
        alloc r9 32
        alloc r10 32
        free r9
        alloc r12 128
        free r10
        free r5
        free r4
        alloc r16 512
        alloc r17 512
        alloc r18 512

        """,
    )
    expect run_command("--sizes 32,128,512 --margin 10 boot flood") == CommandResult { stdout }
  })
}

test "a margin that would cause a refusal gets more blocks, and the rest of the report stays"
    with scenarios {
  traces = each("whole", "calm whole", "early + late", "--startup early idle late")
  section = """
    Recommended with a margin of 10%:
    block size  blocks  bytes
             8      24    192
            16       5     80
            32       4    128
         total      33    400
    """
  text = samples.displacing_text(held: 21, burst: 3)
  with_tool(() => {
    write_file("whole", text)
    write_file("calm", "alloc a 20\nalloc b 20\nalloc c 20\nfree a\n")
    write_file("early", "{text.lines()[..24].join("\n")}\n")
    write_file("late", "{text.lines()[24..].join("\n")}\n")
    write_file("idle", "free h1\n")
    var sections =
      run_command("-s 8,16,32 {traces}").stdout.split_text("\n\n").map(part => "{part}")
    sections[3] = section
    expect run_command("-s 8,16,32 --margin=010 {traces}")
      == CommandResult { stdout: sections.join("\n\n") }
  })
}
