// These tests run the real main on a simulated machine.
import file_details
import server/scenarios {
  CommandResult, check_all_or_nothing, read_file, read_file_bytes, run_command, write_file,
}
import ./grid { Dots }
import ./samples
import ./tiff
import ./tiff_reader
import ./tiff_samples { foreign, least_fields }
import ./writer { Format }

const old_film = "P4\n# 254 dpi\n8 2\nUU"

fn with_board(text: Str, scene: fn()) {
  scenarios.run(main, autostart: false, files: [("board", text), ("film", old_film)], scene)
}

// At 254 dpi, this is 10 by 2 dots, of which the second and third columns are black.
const one_pad = "board 1 0.2\npad A rect 0.2 0.2 0.2,0.1\n"
const one_pad_film = "P4\n# 254 dpi\n10 2\n`\0`\0"

fn refusal(message: Str) -> CommandResult {
  CommandResult { exit_code: 2, stderr: "copperfilm: {message}\n" }
}

test "the film goes to a file or to standard output" with scenarios {
  with_board(one_pad, () => {
    expect run_command("board film --dpi 254") == CommandResult {}
    expect read_file("film") == one_pad_film
    expect run_command("- - --dpi 254", input: one_pad) == CommandResult { stdout: one_pad_film }
  })
}

test "--mirror swaps left and right" with scenarios {
  with_board(one_pad, () => {
    expect run_command("board film --dpi 254 --mirror") == CommandResult {}
    expect read_file_bytes("film") == concat(["P4\n# 254 dpi\n10 2\n", [0x01, 0x80, 0x01, 0x80]])
  })
}

test "a fill has spokes to its pad, and ends where another net cuts it off" with scenarios {
  board = """
    board 0.8 2.6
    clearance 0.1
    relief 0.2 0.2
    pad G rect 0.4 0.4 0.5,0.7
    track S 0.2 0.2,1.8 0.8,1.8
    fill G 0.1,0 0.8,0 0.8,2.6 0.1,2.6
    """
  around_pad = "\u{7f}\u{7f}\u{7f}L\u{c}\u{1e}\u{1e}\u{1e}\u{1e}\u{c}L\u{7f}\u{7f}\u{7f}\u{7f}"
  stdout = "P4\n# 254 dpi\n8 26\n{around_pad}\0\0\u{7f}\u{7f}\0\0\0\0\0\0\0"
  with_board(board, () => {
    expect run_command("- - --dpi 254", input: board) == CommandResult { stdout }
  })
}

test "a mirrored film has a later fill over an earlier one, and a cleared area" with scenarios {
  board = """
    board 0.8 3
    clearance 0.1
    relief 0.2 0.2
    pad G rect 0.4 0.2 0.3,0.1
    pad V rect 0.4 0.2 0.3,2.9
    track G 0.2 0.1,0.1 0.1,1
    fill G 0,0 0.7,0 0.7,3 0,3
    fill V 0,1.9 0.7,1.9 0.7,3 0,3
    clear 0,0.8 0.4,0.8 0.4,1.3 0,1.3
    """
  earlier = "\u{1f}\u{1f}\u{f}O{"\u{7f}".repeat(4)}ssspp{"\u{7f}".repeat(4)}"
  later = "{"\u{7f}".repeat(7)}L\u{c}\u{1e}\u{1e}"
  with_board(board, () => {
    expect run_command("- - --dpi 254 --mirror", input: board)
      == CommandResult { stdout: "P4\n# 254 dpi\n8 30\n{earlier}\0\0{later}" }
  })
}

test "a fill with no pad and a fill that no spoke reaches are both removed" with scenarios {
  board = """
    board 0.8 1.6
    pad G rect 0.2 0.2 0.4,0.4
    fill G 0.1,0.1 0.7,0.1 0.7,0.7 0.1,0.7
    fill g 0.1,1.2 0.7,1.2 0.7,1.6 0.1,1.6
    """
  stdout = "P4\n# 254 dpi\n8 16\n\0\0\0\u{18}\u{18}{"\0".repeat(11)}"
  stderr = """
    warning: g has no pad, so its fill is removed
    warning: no spoke fits the G pad at 0.400,0.400

    """
  with_board(board, () => {
    expect run_command("- - --dpi 254", input: board) == CommandResult { stdout, stderr }
  })
}

test "a pad that no spoke can reach is pointed out" with scenarios {
  board = "board 9 9\npad GND circle 1 1,1 8,8\nfill GND 0.5,0.5 1.5,0.5 1.5,1.5 0.5,1.5\n"
  with_board(board, () => {
    stderr = """
      warning: no spoke fits the GND pad at 1.000,1.000
      warning: the GND pad at 8.000,8.000 isn't joined to the one at 1.000,1.000

      """
    expect run_command("board film --dpi 254") == CommandResult { stderr }
  })
}

test "a fill whose net is misspelled is pointed out" with scenarios {
  with_board("board 9 9\npad GND circle 1 1,1\nfill Gnd 0,0 9,0 0,9\n", () => {
    stderr = "warning: Gnd has no pad, so its fill is removed\n"
    expect run_command("board film --dpi 254") == CommandResult { stderr }
  })
}

test "a plane that a track cuts in two is pointed out" with scenarios {
  board = """
    board 20 10
    pad GND circle 2 4,5 16,5
    track SIG 0.5 10,0 10,10
    fill GND 0,0 20,0 20,10 0,10
    """
  with_board(board, () => {
    stderr = "warning: the GND pad at 16.000,5.000 isn't joined to the one at 4.000,5.000\n"
    expect run_command("board film") == CommandResult { stderr }
  })
}

test "a plane that a mounting hole cuts in two is pointed out" with scenarios {
  board = """
    board 20 10
    pad GND circle 1.6 3,5 17,5
    fill GND 1,3.3 19,3.3 19,6.7 1,6.7
    hole 3 10,5
    """
  with_board(board, () => {
    stderr = "warning: the GND pad at 17.000,5.000 isn't joined to the one at 3.000,5.000\n"
    expect run_command("board film --dpi 254 --mirror") == CommandResult { stderr }
  })
}

test "each part of a broken net is pointed out once, in the board's coordinates" with scenarios {
  board = """
    board 20 10
    pad A circle 1 2,2 18,8 6,2 14,8 10,5
    track A 0.4 2,2 6,2
    track A 0.4 14,8 18,8
    track A 0.4 2,8 6,8
    """
  stderr = """
    warning: the A pad at 18.000,8.000 isn't joined to the one at 2.000,2.000
    warning: the A pad at 10.000,5.000 isn't joined to the one at 2.000,2.000

    """
  with_board(board, () => {
    expect run_command("board film --dpi 254{each("", " --mirror")}") == CommandResult { stderr }
  })
}

test "a gap that's too narrow to etch is pointed out" with scenarios {
  with_board("board 10 10\npad IN rect 2 2 3,5\npad OUT rect 2 2 5.03,5\n", () => {
    expect run_command("board film") == CommandResult {
      stderr: "warning: the IN pad at 3.000,5.000 is too near the OUT pad at 5.030,5.000\n",
    }

    bend = "board 12 10\ntrack OUT 0.6 1,1 5,4 11,4\npad IN circle 1 2.4,3.3\nspacing"
    expect run_command("- film --dpi 254", input: "{bend} 0.2") == CommandResult {}
    expect run_command("- film --dpi 254", input: "{bend} 0.201") == CommandResult {
      stderr: "warning: the IN pad at 2.400,3.300 is too near the OUT track from 1.000,1.000 to 5.000,4.000\n",
    }
  })
}

test "a track too near a mounting hole is pointed out, even at a drilled short" with scenarios {
  with_board("board 10 10\ntrack A 0.4 1,5 9,5\ntrack B 0.4 5,1 5,9\nhole 2 5,5\n", () => {
    stderr = """
      warning: the A track from 1.000,5.000 to 9.000,5.000 is too near the hole at 5.000,5.000
      warning: the B track from 5.000,1.000 to 5.000,9.000 is too near the hole at 5.000,5.000
      short: A touches B at 5.000,5.000

      """
    expect run_command("board film --dpi 254") == CommandResult { exit_code: 1, stderr }
  })
}

test "thin rings are pointed out, in the order of the holes" with scenarios {
  board = """
    board 20 10
    ring 0.3
    pad A circle 1.4 3,5
    pad B oval 3 1.5 8,5
    pad C rect 2 1.4 14,5
    hole 0.801 14,5
    hole 0.8 3,5 8.801,5
    """
  stderr = """
    warning: the hole at 14.000,5.000 leaves a thin ring in the C pad at 14.000,5.000
    warning: the hole at 8.801,5.000 leaves a thin ring in the B pad at 8.000,5.000

    """
  with_board(board, () => {
    expect run_command("board film{each("", " --mirror")}") == CommandResult { stderr }
  })
}

const thin_ring =
  "warning: the hole at 0.450,0.350 leaves a thin ring in the A pad at 0.450,0.350\n"

test "a hole is white, in a pad and in its track" with scenarios {
  board = """
    board 0.8 0.7
    hole 0.3 0.45,0.35
    pad A rect 0.7 0.7 0.45,0.35
    track A 0.2 0.45,0.35 0.8,0.35
    """
  with_board(board, () => {
    stdout = "P4\n# 254 dpi\n8 7\n\u{7f}\u{7f}ccc\u{7f}\u{7f}"
    expect run_command("board - --dpi 254") == CommandResult { stdout, stderr: thin_ring }
  })
}

test "a pilot mark is shown for a pad's hole, but the ring goes by the full size" with scenarios {
  with_board("board 0.8 0.7\npilot 0.2\npad A rect 0.7 0.7 0.45,0.35\nhole 0.3 0.45,0.35\n", () => {
    stdout = "P4\n# 254 dpi\n8 7\n\u{7f}\u{7f}wcw\u{7f}\u{7f}"
    expect run_command("board - --dpi 254 --marks marks")
      == CommandResult { stdout, stderr: thin_ring }
    expect read_file("marks") == stdout
  })
}

test "a mounting hole gets no pilot mark, and breaks its track" with scenarios {
  board = """
    board 20 10
    pad SIG circle 2 3,5 17,5
    hole 0.8 3,5 17,5
    track SIG 0.5 3,5 17,5
    hole 3 10,5
    pilot 0.3
    """
  stderr = """
    warning: the SIG pad at 17.000,5.000 isn't joined to the one at 3.000,5.000
    warning: the SIG track from 3.000,5.000 to 17.000,5.000 is too near the hole at 10.000,5.000

    """
  with_board(board, () => {
    expect run_command("board film") == CommandResult { stderr }

    // These are the white runs along the track. At 1200 dpi, 0.3 mm is 14.2 dots and 3 mm is 141.7.
    runs = picture_in("film")[236].chunks_by(is_black => is_black).filter(run => not run[0])
    expect runs.map(run => run.size) == [94, 14, 141, 14, 95]
  })
}

test "the warnings come in order, and then the shorts" with scenarios {
  board = """
    board 9 9
    track IN 0.4 9,3 0,3
    track OUT 0.4 2,0 2,9
    track NEAR 0.2 9,3.4 5,3.4
    pad GND circle 1 7,7 7,2.2
    fill GND 6.5,6.5 7.5,6.5 7.5,7.5 6.5,7.5
    fill NONE 0,8 1,8 1,9
    hole 0.6 7,7
    """
  stderr = """
    warning: NONE has no pad, so its fill is removed
    warning: no spoke fits the GND pad at 7.000,7.000
    warning: the GND pad at 7.000,2.200 isn't joined to the one at 7.000,7.000
    warning: the GND pad at 7.000,2.200 is too near the IN track from 9.000,3.000 to 0.000,3.000
    warning: the IN track from 9.000,3.000 to 0.000,3.000 is too near the NEAR track from 9.000,3.400 to 5.000,3.400
    warning: the hole at 7.000,7.000 leaves a thin ring in the GND pad at 7.000,7.000
    short: IN touches OUT at 2.000,3.000

    """
  with_board(board, () => {
    expect run_command("board film --dpi 254{each("", " --mirror")}")
      == CommandResult { exit_code: 1, stderr }
  })
}

const crossing = "board 9 9\ntrack IN 0.4 0,3 9,3\ntrack OUT 0.4 2,0 2,9\n"

const crossing_result = CommandResult {
  exit_code: 1,
  stderr: "short: IN touches OUT at 2.000,3.000\n",
}

test "a short is listed, and the film is still written" with scenarios {
  with_board(crossing, () => {
    expect run_command("board film --dpi 254") == crossing_result
    expect read_file_bytes("film") is some(film) and film.starts_with("P4\n")
  })
}

test "every short is listed, however many there are" with scenarios {
  points = List.filled_by(1100, index => "{1 + index % 40}.000,{1 + index / 40}.000")
  centers = points.join(" ")
  with_board("board 41 29\npad A rect 0.2 0.2 {centers}\npad B rect 0.2 0.2 {centers}\n", () => {
    var stderr = ""
    for net in ["A", "B"] {
      for point in points[1..] {
        stderr.add("warning: the {net} pad at {point} isn't joined to the one at {points[0]}\n")
      }
    }

    for point in points { stderr.add("short: A touches B at {point}\n") }
    expect run_command("board film --dpi 254") == CommandResult { exit_code: 1, stderr }
  })
}

fn picture_in(path: Str) -> samples.Picture {
  samples.decode(read_file_bytes(path) else panic("{path} wasn't written"))
}

test "--marks rings a short in a copy, and leaves the film alone" with scenarios {
  with_board(crossing, () => {
    expect run_command("board film --dpi 254 --marks marks") == crossing_result
    (film, marked) = (picture_in("film"), picture_in("marks"))
    expect film == samples.parsed(crossing).picture()

    // The short is at the corner of dot (20, 30), and row 30 runs along a track.
    expect samples.as_text([copy marked[30][20..60]]) == "#################...###...##############"
    expect marked[15][35] and not film[15][35]
    expect marked[56..] == film[56..]

    expect run_command("board film --dpi 254 --marks marks --mirror") == crossing_result
    expect picture_in("marks") == marked.map(row => row.reversed())
  })
}

test "the marks have the holes too, and a ring shows even inside one" with scenarios {
  board = "board 9 9\ntrack IN 0.4 0,4 9,4\ntrack OUT 0.4 4,0 4,9\nhole 6 4,4\nspacing 0"
  with_board(board, () => {
    expect run_command("board film --dpi 254 --marks marks")
      == CommandResult { exit_code: 1, stderr: "short: IN touches OUT at 4.000,4.000\n" }
    expect samples.as_text([
      copy picture_in("film")[40][40..75],
      copy picture_in("marks")[40][40..75],
    ]) == """
      ..............................#####
      ....................###.......#####
      """
  })
}

test "the rings around a row of shorts leave the pins between them" with scenarios {
  board = "board 20 10\npad A circle 1.6 4,5 6.54,5 9.08,5 11.62,5\ntrack S 0.4 1,5.95 18,5.95\n"
  with_board(board, () => {
    result = run_command("board film --dpi 254 --marks marks")
    expect result.exit_code == 1 and result.stderr.count("short: A touches S") == 4
    (film, marked) = (picture_in("film"), picture_in("marks"))
    expect marked != film
    expect samples.as_text(marked[48..66].map(row => copy row[30..126]))
      == samples.as_text(film[48..66].map(row => copy row[30..126]))
  })
}

test "two shorts at the ends of a narrow board show no ring at all" with scenarios {
  board = """
    board 0.8 3
    pad A rect 0.2 0.2 0.3,0.2
    pad B rect 0.2 0.2 0.5,0.2
    pad C rect 0.2 0.2 0.3,2.74
    pad D rect 0.2 0.2 0.5,2.74
    """
  with_board(board, () => {
    result = run_command("board film --dpi 254 --marks marks")
    expect result.exit_code == 1 and result.stderr.contains("short: C touches D at")
    expected = "P4\n# 254 dpi\n8 30\n\0<<{"\0".repeat(23)}<<\0\0"
    expect read_file("film") == expected and read_file("marks") == expected
  })
}

test "the marks never replace the film" with scenarios {
  with_board(crossing, () => {
    stderr = "{crossing_result.stderr}copperfilm: --marks would overwrite FILM\n"
    expect run_command("board film.pbm --dpi 254 --marks ./film.pbm")
      == CommandResult { exit_code: 2, stderr }
    expect picture_in("film.pbm") == samples.parsed(crossing).picture()
  })
}

test "--marks doesn't take a dash, and then nothing is written" with scenarios {
  with_board(crossing, () => {
    expect run_command("- film.pbm --marks -", input: crossing) == refusal(
      "--marks: - isn't accepted in place of a file. For a file with that name, write ./- (see --help)"
    )
    expect read_file_bytes("film.pbm") is none and read_file_bytes("-") is none
  })
}

// The TIFF under this name, as a PBM.
fn tiff_in(path: Str) -> List<u8> {
  tiff_reader.as_pbm(read_file_bytes(path) else panic("{path} wasn't written"))
}

const drilled = "board 20 10\npad A circle 2 4,5 12,5\ntrack A 0.5 4,5 12,5\nhole 0.8 4,5 12,5\n"

test "a film whose name ends in .tif is a TIFF" with scenarios {
  with_board(drilled, () => {
    (options, start) = each(
      ("--dpi 254", "P4\n# 254 dpi\n200 100\n"),
      ("--dpi 300 --mirror", "P4\n# 300 dpi\n237 119\n"),
    )
    expect run_command("board film.tif {options}") == CommandResult {}
    expect run_command("board film {options}") == CommandResult {}
    expect tiff_in("film.tif").starts_with(start) and tiff_in("film.tif") == read_file_bytes("film")
  })
}

test "a run replaces an earlier film in either format, whatever its name" with scenarios {
  with_board(drilled, () => {
    expect run_command("board film.tif --dpi 254") == CommandResult {}
    write_file("old.pbm", read_file_bytes("film.tif") else panic("film.tif wasn't written"))
    write_file("old.tiff", "P4\n# 254 dpi\n8 4\n\0<<\0")

    expect run_command("board film.tif --dpi 300 --mirror") == CommandResult {}
    expect tiff_in("film.tif").starts_with("P4\n# 300 dpi\n237 119\n")
    expect run_command("board old.tiff --dpi 254 --marks old.pbm") == CommandResult {}
    expect tiff_in("old.tiff") == read_file_bytes("old.pbm")
  })
}

test "each picture's format goes by its own name" with scenarios {
  with_board(crossing, () => {
    expect run_command("board a.TIFF --dpi 254 --marks b.tif.pbm") == crossing_result
    expect run_command("board a --dpi 254 --marks b.Tif") == crossing_result
    expect tiff_in("a.TIFF") == read_file_bytes("a")
    expect tiff_in("b.Tif") == read_file_bytes("b.tif.pbm")
  })
}

test "standard output is still a PBM when the marks are a TIFF" with scenarios {
  board = "board 0.8 0.4\nrelief 0.3 0.4\npad A rect 0.2 0.2 0.3,0.2\npad B rect 0.2 0.2 0.5,0.2\n"
  with_board(board, () => {
    result = run_command("- - --dpi 254 --marks check.TIFF", input: board)
    expect result.exit_code == 1 and result.stderr.starts_with("short: A touches B at")
    expect result.stdout == "P4\n# 254 dpi\n8 4\n\0<<\0"
    expect run_command("board - --dpi 254 --marks check") == result
    expect tiff_in("check.TIFF") == read_file_bytes("check")
  })
}

test "a mistake is reported with its line, and no film is written" with scenarios {
  with_board("board 5 5\n\npad A circle 1 6,1\n", () => {
    expect run_command("board film") == refusal("line 3: a point is outside the board")
    expect read_file("film") == old_film
  })
}

test "a track that's too thin and a second ring are refused with their lines" with scenarios {
  with_board(one_pad, () => {
    expect run_command("- - --dpi 253", input: "board 9 9\n\ntrack A 0.2 1,1 8,8\n")
      == refusal("line 3: a size is less than two dots, so enlarge it or raise --dpi")
    expect run_command("- -", input: "board 9 9\nring 0.2\nspacing 0.2\nring 0.2\n")
      == refusal("line 4: ring and pilot can each be given only once")
  })
}

test "a hole that breaks an edge is reported with its line, and nothing is written" with scenarios {
  with_board("board 10 10\npad A circle 2 5,5\nhole 1.601 5,5\n", () => {
    in_pad = refusal("line 3: the hole at 5.000,5.000 breaks the edge of the A pad at 5.000,5.000")
    expect run_command("board film --dpi 254 --marks marks") == in_pad
    expect run_command("board board --dpi 254") == in_pad

    holes = "board 10 10\nhole 3 5,5\nhole 3 1.5,8\n"
    expect run_command("- film", input: holes)
      == refusal("line 3: the hole at 1.500,8.000 breaks the edge of the board")
    expect run_command("- film", input: "{holes}pad A circle 1 11,1")
      == refusal("line 4: a point is outside the board")
    expect read_file("film") == old_film and read_file("marks") is none
  })
}

test "a board with old Mac line ends is read, and its lines are counted" with scenarios {
  with_board("board 0.8 0.4 # top side\rpad A rect 0.4 0.2 0.4,0.2\r", () => {
    expect run_command("board - --dpi 254")
      == CommandResult { stdout: "P4\n# 254 dpi\n8 4\n\0<<\0" }

    mixed = "board 20 10\r\n# pads\rpad A circle 2 4,5\n\rhole 3 1.5,8\r"
    expect run_command("- film", input: mixed)
      == refusal("line 5: the hole at 1.500,8.000 breaks the edge of the board")
  })
}

test "a wrong command line is refused" with scenarios {
  with_board(one_pad, () => {
    expect run_command("missing film") == refusal("\"missing\": no such file or folder")
    expect run_command("board film --dpi 253")
      == refusal("line 1: a size is less than two dots, so enlarge it or raise --dpi")
    for dpi in [0, 25_401] { expect run_command("board film --dpi {dpi}").exit_code == 2 }
    expect run_command("board no/film").exit_code == 3
  })
}

test "the board is never overwritten" with scenarios {
  board = each(one_pad, crossing)
  with_board(board, () => {
    expect run_command("board ./board") == refusal("FILM would overwrite BOARD")
    expect run_command("board film --marks board") == refusal("--marks would overwrite BOARD")
    expect read_file("board") == board
  })
}

test "another board is never overwritten" with scenarios {
  with_board(one_pad, () => {
    write_file("bottom.board", crossing)
    kept = refusal("bottom.board isn't a film, so it's kept")
    expect run_command("board bottom.board") == kept
    expect run_command("- bottom.board", input: crossing) == kept
    expect run_command("board new --marks bottom.board") == kept
    expect read_file("bottom.board") == crossing and read_file("new") is none
  })
}

test "a scan is kept, and so is a parts list that begins as a PBM does" with scenarios {
  with_board("board 20 10\npad A circle 2 4,5\n", () => {
    (name, had) = each(
      ("scan.tif", foreign(least_fields + [(258, 1), (259, 1), (278, 1)], is_big_endian: false)),
      ("scan.pbm", concat(["P4\n8 1\nU"])),
      ("parts.csv", concat(["P4,header 2x5,1\nR1,10k,1\n"])),
    )
    write_file(name, had)
    expect run_command(each("board {name}", "board - --marks {name}"))
      == refusal("{name} isn't a film, so it's kept")
    expect read_file_bytes(name) == had
  })
}

test "half a film is replaced, and so is an empty file" with scenarios {
  with_board("board 20 10\npad A circle 2 4,5\n", () => {
    write_file("half.pbm", "P4\n# 254 dpi\n8 4\n\0<")
    write_file("empty.tif", "")
    expect run_command("board half.pbm --marks empty.tif") == CommandResult {}
    expect tiff_in("empty.tif") == read_file_bytes("half.pbm")
  })
}

data Header { format: Format, width: Dots, height: Dots, dpi: Dpi }

fn Header.bytes(self) -> List<u8> {
  if @format is :tiff and tiff.can_hold(@width, @height) {
    tiff.header(@width, @height, @dpi)
  } else {
    concat(["P4\n# {@dpi} dpi\n{@width} {@height}\n"])
  }
}

// What's under an output's name before a run. Only `film` has the whole of a film's header.
type Before =
  | missing
  | empty
  | film(Header, rest: List<u8>)
  | cut_short(Header, lost: u32)
  | damaged(Header, from_end: u32, rest: List<u8>)
  | converted(is_big_endian: Bool)
  | photo(is_big_endian: Bool)
  | other(start: u8, rest: List<u8>)

const other_starts: List<Text> = ["", "P", "P4", "P4\n", "P4\n8 1\n", "p4", "P1\n", " P4", "II*\0"]

fn Before.bytes(self) -> List<u8>? {
  match self {
    :missing => none
    :empty => List<u8>()
    :film(header, rest) => header.bytes() + rest
    :cut_short(header, lost) => {
      whole = header.bytes()
      copy whole[..whole.size - 1 - lost % whole.size]
    }
    :damaged(header, from_end, rest) => {
      // A lower bit could make it the header of another film.
      var changed = header.bytes()
      changed[changed.size - 1 - from_end % changed.size] ^= 0x80
      changed + rest
    }
    :converted(is_big_endian) => foreign(least_fields, is_big_endian)
    :photo(is_big_endian) => foreign(least_fields + [(258, 8)], is_big_endian)
    :other(start, rest) => concat([other_starts[start % other_starts.size], rest])
  }
}

test "a run replaces only films and empty files, and else changes nothing" (
  film: Before,
  marks: Before,
  is_tiff: Bool,
) with scenarios {
  scenarios.run(main, autostart: false, () => {
    names = if is_tiff { ["film.tif", "marks.tif"] } else { ["film", "marks"] }
    outputs = [(names[0], film), (names[1], marks)]
    var kept = List<Str>()
    for (name, had) in outputs {
      some(bytes) = had.bytes() else continue
      write_file(name, bytes)
      if not bytes.is_empty() and had is not :film(_, _) { kept.push(name) }
    }

    result = run_command("- {names[0]} --dpi 254 --marks {names[1]}", input: one_pad)
    if kept.first() is some(first) {
      expect result == refusal("{first} isn't a film, so it's kept")
      for (name, had) in outputs { expect read_file_bytes(name) == had.bytes() }
    } else {
      expect result == CommandResult {}
      for (name, _) in outputs {
        expect (if is_tiff { tiff_in(name) } else { read_file_bytes(name) }) == one_pad_film.bytes
      }
    }
  })
}

// At 25400 dpi, its rows take 20,000 bytes more than a TIFF's may.
const too_large = "board 160 200.001\npad A circle 2 4,5\n"

fn too_large_for(name: Str) -> CommandResult {
  refusal("{name} would be too large for a TIFF, so lower --dpi")
}

test "if a TIFF would be too large, neither picture is written" with scenarios {
  with_board(too_large, () => {
    expect run_command("- big.tif --dpi 25400 --marks check.tif", input: too_large)
      == too_large_for("big.tif")
    expect run_command("board big.tif --dpi 25400 --marks film") == too_large_for("big.tif")
    expect run_command("board film --dpi 25400 --marks check.tif") == too_large_for("check.tif")

    wider = "board 160.001 200\npad A circle 2 4,5\n"
    expect run_command("- - --dpi 25400 --marks check.Tif", input: wider)
      == too_large_for("check.Tif")
    expect read_file("film") == old_film
    expect ["big.tif", "check.tif", "check.Tif"].all(name => read_file_bytes(name) is none)
  })
}

test "too large a TIFF is refused after the other refusals, and before any warning" with scenarios {
  with_board(too_large, () => {
    write_file("notes.tif", "my notes")
    expect run_command("- big.tif --dpi 25400", input: "{too_large}hole 3 1.5,8\n")
      == refusal("line 3: the hole at 1.500,8.000 breaks the edge of the board")
    expect run_command("board big.tif --dpi 25400 --marks board")
      == refusal("--marks would overwrite BOARD")
    expect run_command("board notes.tif --dpi 25400 --marks notes.tif")
      == refusal("--marks would overwrite FILM")
    expect run_command("board big.tif --dpi 25400 --marks notes.tif")
      == refusal("notes.tif isn't a film, so it's kept")
    expect run_command("- big.tif --dpi 25400", input: "{too_large}pad B circle 2 5,5 9,9\n")
      == too_large_for("big.tif")
  })
}

test "a film that can't be read is kept, but an empty file needn't be read" with scenarios {
  with_board(one_pad, () => {
    write_file("empty", "")
    file_details.chmod("film", 0o200)
    file_details.chmod("empty", 0o200)
    expect run_command("board film --dpi 254") == refusal("film isn't a film, so it's kept")
    expect run_command("board empty --dpi 254") == CommandResult {}
  })
}

test "whatever fails, the film is the old one or the new one" with scenarios {
  with_board(one_pad, () => check_all_or_nothing("board film --dpi 254"))
}

test "whatever fails, a TIFF is the old one or the new one" with scenarios {
  with_board(one_pad, () => {
    expect run_command("board film.tif --dpi 300") == CommandResult {}
    check_all_or_nothing("board film.tif --dpi 254")
  })
}
