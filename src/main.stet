// The command line. This is the only module that reads or prints.
import cli
import io
import system
import ./analysis { Analysis, analyze }
import ./chords
import ./holding { Hold, Holding }
import ./instruments { Instrument }
import ./musicxml
import ./passage
import ./report
import ./settings { Length, Settings }
import ./sounding { IndexedAnalysis }
import ./steps { Timing }
import ./wav

// Follows the overtones of a recorded sound, and reduces them to chords for an ensemble.
// FILE is a WAV file, or - for standard input. Write times as 1.5s or 20ms.
type Command =
  | partials(file: cli.FileOrDash, Listing, Settings)  // list the partials, strongest first
  | follow(file: cli.FileOrDash, rank: Count, Settings)  // list one partial's peaks, frame by frame
  | chords(file: cli.FileOrDash, Scoring, Settings)  // print a chord for each moment
  | passage(file: cli.FileOrDash, Arranging, Timing, Settings)  // score a passage, step by step
  | instruments  // list the standard instruments and their ranges

type Count = Int where it >= 1, "has to be at least 1"

data Listing {
  top: Count = 20,  // how many partials to list
}

type Moments = List<Length> where it.size > 0

data Scoring {
  moments: Moments,  // a time from the start of the recording
  ensemble: Text,    // the players, such as flute,violin,violin,saw=C4:C7
}

data Arranging {
  ensemble: Text,        // the players, such as flute,violin,violin,saw=C4:C7
  hold: Hold = 6.0,      // how much louder a partial counts if it was played in the step before
  min_steps: Count = 1,  // how many steps a note lasts before a louder partial may end it
  musicxml: Bool,        // print a MusicXML score in place of the table
}

Command is cli.Cli
Scoring is cli.Cli { moments as "--at TIME", ensemble as "--ensemble LIST" }
Arranging is cli.Cli { ensemble as "--ensemble LIST", hold as "--hold DB" }
Listing is cli.Cli

// A run that can't go on, with the message for the user.
type Refusal { message: Text }

fn analyze_file(file: cli.FileOrDash, settings: Settings) -> Analysis {
  bytes = io.reader_or_stdin(file.path()).read_all() catch e {
    fail Refusal { message: e.unquoted() }
  }

  recording = wav.decode(bytes) catch e { fail Refusal { message: "{file.text()}: {e.message}" } }
  analyze(recording, settings) catch e { fail Refusal { message: e.message } }
}

fn follow(analysis: Analysis, rank: Count) -> Text {
  partial = analysis.partials.get(rank - 1) else {
    found = analysis.partials.size.with_noun("partial", "partials")
    fail Refusal { message: "there's no partial {rank}: this sound has {found}" }
  }

  report.path(analysis, partial)
}

fn read_ensemble(list: Str) -> List<Instrument> {
  instruments.parse_ensemble(list) catch e {
    fail Refusal { message: "--ensemble: '{e.entry}' {e.problem.message}" }
  }
}

fn score(file: cli.FileOrDash, scoring: Scoring, settings: Settings) -> Text {
  ensemble = read_ensemble(scoring.ensemble)
  analysis = analyze_file(file, settings)
  indexed = IndexedAnalysis(analysis)
  printed = scoring.moments.map(moment => {
    chord = chords.chord_at(indexed, moment, ensemble) else fail Refusal {
      message: "--at {moment} is past the recording's end, at {analysis.times.length()}",
    }

    report.chord(analysis, chord, ensemble)
  })

  printed.join("\n")
}

fn arrange(file: cli.FileOrDash, arranging: Arranging, timing: Timing, settings: Settings) -> Text {
  ensemble = read_ensemble(arranging.ensemble)
  analysis = analyze_file(file, settings)
  timeline = steps.cut(analysis.times, timing) catch problem {
    message = match problem {
      :past_end(to) => "--to {to} is past the recording's end, at {analysis.times.length()}"
      :short_step => "--step {timing.step} is under two hops, so lengthen it or shorten --hop"
      :no_whole_step(to) => "there's no whole step of {timing.step} from {timing.from} to {to}"
    }

    fail Refusal { message }
  }

  holding = Holding { hold: arranging.hold, min_steps: arranging.min_steps }
  rows = passage.arrange(analysis, timeline, ensemble, holding)
  if arranging.musicxml { return musicxml.score(rows, ensemble, timing.step) }
  report.passage(analysis, rows, ensemble)
}

fn run(command: Command) -> Text {
  match command {
    :partials(file, listing, settings) => report.partials(analyze_file(file, settings), listing.top)
    :follow(file, rank, settings) => follow(analyze_file(file, settings), rank)
    :chords(file, scoring, settings) => score(file, scoring, settings)
    :passage(file, arranging, timing, settings) => arrange(file, arranging, timing, settings)
    :instruments => report.standard_instruments()
  }
}

fn main() -> u8 {
  command = cli.read<Command>("overtones") catch e { return cli.report(e) }
  output = run(command) catch e {
    return io.report(2, "overtones: {system.unquoted_line(e.message)}")
  }

  io.with_stdout(print => print(output)) catch e {
    return io.report(1, "overtones: the output is incomplete: {e}")
  }

  0
}
