// A faulty walker, or output that can't be written, gives exit code 3 and no verdict.
import server/scenarios { CommandResult, run_command, start_command }
import ../main { with_files }
import ../pages
import ../walker { LoadError, Table, Target, Translation }
import ./fixtures { both_sides, instrument, one_way, pipeline, ring }

test "a walker with a bug gives no verdict" with scenarios {
  Table.translate.answer_next(Translation { target: none, page_count: 1 })
  Table.translate.answer_next(Translation { target: none, page_count: pages.device_pages })
  stderr = "dma-verify: the walker has a bug: its answer for camera's device address 0x1000 can't be right\n"
  with_files(instrument(), both_sides, () => {
    expect run_command("image shares") == CommandResult { exit_code: 3, stderr }
  })
}

test "a walker that runs out of memory gives no verdict, and doesn't blame the image"
    with scenarios {
  Table.load.answer_next(LoadError.out_of_memory)
  stderr = "dma-verify: the walker doesn't have enough memory to load image\n"
  with_files(instrument(), both_sides, () => {
    expect run_command("image shares") == CommandResult { exit_code: 3, stderr }
  })
}

test "--all lists nothing if the walker doesn't confirm one of its addresses" with scenarios {
  // Both domains map their first two device pages, to two physical pages that are apart.
  answers =
    [5, 7].map(page => Translation { target: Target { page, rights: :read_only }, page_count: 1 })
  for _ in 0..2 {
    for answer in answers { Table.translate.answer_next(answer) }
    Table.translate.answer_next(Translation { target: none, page_count: pages.device_pages - 2 })
  }

  wrong = each(0..4)
  for at in 0..wrong { Table.translate.answer_next(answers[at / 2]) }
  Table.translate.answer_next(Translation { target: none, page_count: 1 })

  place = "{["camera", "dsp"][wrong % 2]}'s device address {["0x0", "0x1000"][wrong / 2]}"
  stderr = "dma-verify: the walker has a bug: its answer for {place} can't be right\n"
  with_files(ring(), "", () => {
    expect run_command("--all image shares") == CommandResult { exit_code: 3, stderr }
  })
}

test "--domain gives no verdict if the walker doesn't confirm the other domains' alias"
    with scenarios {
  // The first two domains map one page, and the third maps nothing.
  answer = Translation { target: Target { page: 5, rights: :read_only }, page_count: 1 }
  for _ in 0..2 {
    Table.translate.answer_next(answer)
    Table.translate.answer_next(Translation { target: none, page_count: pages.device_pages - 1 })
  }

  Table.translate.answer_next(Translation { target: none, page_count: pages.device_pages })
  Table.translate.answer_next(Translation { target: none, page_count: 1 })

  stderr =
    "dma-verify: the walker has a bug: its answer for camera's device address 0x0 can't be right\n"
  with_files(pipeline(), "", () => {
    expect run_command("--domain network image shares") == CommandResult { exit_code: 3, stderr }
  })
}

test "a verdict that can't be written isn't a pass" with scenarios {
  with_files(instrument(), both_sides, () => {
    process = start_command("image shares")
    process.close_output()
    expect process.wait_for_exit(1m) == 3
  })
}

test "a report of --all that can't be written gives no verdict" with scenarios {
  with_files(ring(), each("", one_way), () => {
    process = start_command("--all image shares")
    process.close_output()
    expect process.wait_for_exit(1m) == 3
  })
}
