// drumhead --diameter LENGTH [--lowest HZ] [--known M,N=HZ]... [--ruler MARK] [PEAK...]
//
// Prints a drumhead's overtones, the likely match for each peak, and where to damp it.
import cli
import io
import system
import ./bessel
import ./damper
import ./fit { Fit, Refusal }
import ./head { Diameter, Hertz, Known }
import ./overtones { Count, Overtones }
import ./peak_report
import ./report { Report, explanation }
import ./ruler { Ruler }
import ./shape
import ./zeros

// Nothing uses a value from the C library that hasn't been checked.
claim never uses bessel.Libm except [bessel.value]

// So that the claims about io.write_stdout cover all that's printed, apart from --help.
claim never uses Stdout except [io.write_stdout, cli.read, cli.report]

// Predicts a drumhead's overtones, matches them to measured peaks, and says where to try a damper.
data Options {
  peaks: List<Hertz>,  // the peaks that you measured, in hertz
  diameter: Diameter,  // the head's diameter, such as 14in, 35.5cm or 355mm
  lowest: Hertz?,      // its lowest pitch, in hertz, which is mode (0,1)
  known: List<Known>,  // a mode that you've identified and its pitch, such as 1,1=187.4
  count: Count = 12,   // how many modes to list
  ruler: Ruler?,       // give dampers at your inch ruler's marks: 1/2, 1/4, 1/8, 1/16 or 1/32
}
  where lowest is not none or not known.is_empty(), "--lowest is needed, unless you give --known",
    ruler is none or diameter.is_in_inches(), "--ruler needs a diameter in inches"

Options is cli.Cli {
  peaks as "PEAK",
  diameter as "-d --diameter LENGTH",
  lowest as "-l --lowest HZ",
  known as "-k --known M,N=HZ",
  count as "-n --count N",
  ruler as "-r --ruler MARK"
}

// The lowest pitch counts as a known (0,1). From here on there's only this list, which the fit
// keeps.
fn Options.all_known(self) -> List<Known> {
  claim result.size == @known.size + if @lowest is none { 0 } else { 1 }
  claim identical(result[..@known.size], @known[..])
  claim if @lowest is some(given) {
    spec last = result[@known.size]
    last.shape.diameters == 0 and last.shape.circles == 1 and last.hertz == given
  }

  hertz = @lowest else return @known
  @known + [Known { shape: shape.lowest, hertz }]
}

spec fn is_for(report: Report, options: Options) -> Bool {
  identical(report.diameter, options.diameter)
    and report.ruler == options.ruler
    and identical(report.fit.known, options.all_known())
    and report.is_fitted == (options.known.size > 0)
}

proof fn joining_loses_nothing(texts: [Text]) {
  claim every text in texts { texts.join("\n").contains(text) }
}

fn report_text(options: Options) -> Text {
  // The table and the verdicts are for her head, her count and all of her peaks.
  claim if succeeds {
    any Report.overtone_table(report, count) returned table {
      is_for(report, options) and count == options.count and result.starts_with(table)
    }
  }

  claim if succeeds {
    any peak_report.paragraphs(report, given) returned texts {
      is_for(report, options)
        and identical(given, options.peaks)
        and every text in texts { result.contains(text) }
    }
  }

  claim if succeeds { bessel.value never failed and zeros.Zeros.find never failed }

  report = Report {
    diameter: options.diameter,
    ruler: options.ruler,
    fit: Fit.new(Overtones.find(), options.all_known()),
    is_fitted: not options.known.is_empty(),
  }

  var paragraphs: List<Text> = [report.overtone_table(options.count)]
  if report.fit_caution() is some(caution) { paragraphs.push(caution) }
  verdicts = peak_report.paragraphs(report, options.peaks)
  paragraphs.extend(verdicts)
  if not options.peaks.is_empty() { paragraphs.push(peak_report.explanation) }
  paragraphs.push(explanation)
  if report.is_fitted { paragraphs.push(report.fit_explanation()) }
  proof joining_loses_nothing(paragraphs)
  paragraphs.join("\n")
}

fn main() -> u8 {
  // Once a value has been refused, or the search has given up, she gets an error and no report.
  claim before io.write_stdout(_) { bessel.value never failed }
  claim before io.write_stdout(_) { zeros.Zeros.find never failed }
  claim if report_text failed _ { io.write_stdout never called }
  claim if report_text failed _ {
    result == if Fit.new failed _ { 2 } else { 1 }
  }

  claim if io.write_stdout failed _ { result == 3 }

  // Arguments that are accepted give the whole of their own report, or an exit code that says not.
  claim before report_text(given) {
    any cli.read<Options>(_, _, _, _, _) returned parsed { identical(given, parsed) }
  }

  claim before io.write_stdout(printed) {
    not io.write_stdout called and any report_text(_) returned whole { printed == whole.bytes }
  }

  claim if cli.read<Options> returned _ { (result == 0) == (io.write_stdout returned _) }

  options = cli.read<Options>("drumhead") catch e { return cli.report(e) }
  text = report_text(options) catch e {
    problem = match e {
      Refusal(refusal) => {
        reason = refusal.reason(options.all_known())
        return io.report(2, "drumhead: --known: {system.unquoted_line(reason)}")
      }
      bessel.BadValue(bad) => "jn({bad.order}, {bad.x}) gave {bad.value}, which is out of range"
      damper.NoCrest(missing) => "order {missing.order} has no crest between two of its zeros"
      overtones.WrongCount(wrong) => "it gave {wrong.found} modes, which is the wrong number"
      zeros.BrokenPattern(broken) =>
        "no search of order {broken.order} gave zeros that fit the pattern"
    }

    return io.report(1, "drumhead: the C library can't be trusted: {system.unquoted_line(problem)}")
  }

  io.write_stdout(text) catch e {
    return io.report(3, "drumhead: the output is incomplete: {e}")
  }

  0
}
