// upright [FILE]
//
// Reads one photo on each line, and prints one report for each, in the same order.
import cli
import io
import json { Json }
import system
import ./photo { Photo }
import ./report { MinLength, Thresholds }
import ./shape { Shape }
import ./vertical { MinVerticals }

// Estimates how to straighten room photos, from their edge segments as JSON Lines.
data Options {
  file: cli.FileOrDash?,  // the photos, or else standard input
  // ignore segments shorter than this share of the diagonal
  min_length: MinLength = report.default_min_length,
  // send a photo for review if fewer verticals agree
  min_verticals: MinVerticals = report.default_min_verticals,
  aspect: Shape?,  // crop to this shape, such as 16:9, in place of each photo's own
}

Options is cli.Cli {
  file as "FILE", min_length as "--min-length PERCENT", aspect as "--aspect W:H"
}

// This takes the place of a report, so that one bad line doesn't hold up the batch.
data InvalidLine is Json { id: Text?, status: Text = "invalid", line: Int, problem: Text }

// A photo's answer depends on its line and the options alone, since this can use no clock, no file
// and no randomness, and keeps nothing from one call to the next.
fn report_on(line: [u8], thresholds: Thresholds, aspect: Shape?) -> Text uses nothing {
  given = Photo.parse(line)
  plain = report.estimate(given, thresholds)
  json.encode(if aspect is some(wanted) { plain.cropped_to(wanted, given) } else { plain })
}

// Returns false if the line isn't a photo.
fn answer(line: [u8], line_number: Int, thresholds: Thresholds, aspect: Shape?) -> Bool {
  // Every line gets one answer, and a photo's is the report on that line.
  claim Console.print.calls.size == 1
  claim if result {
    last report_on(line, thresholds, aspect) returned text and Console.print(text) called
  }

  text = report_on(line, thresholds, aspect) catch e {
    Console.print(json.encode(InvalidLine { id: e.id, line: line_number, problem: e.problem }))
    Log.line("upright: line {line_number}: {system.unquoted_line(e.problem)}")
    return false
  }

  Console.print(text)
  true
}

fn main() -> u8 {
  options = cli.read<Options>("upright") catch e { return cli.report(e) }
  thresholds = Thresholds { min_length: options.min_length, min_verticals: options.min_verticals }

  var line_number = 0, all_valid = true
  io.reader_or_stdin(options.file?.path()).each_line(line => {
    line_number += 1
    if line.trim().is_empty() { return }
    if not answer(line, line_number, thresholds, options.aspect) { all_valid = false }
  }) catch e {
    return io.report(2, "upright: {e}")
  }

  if all_valid { 0 } else { 1 }
}
