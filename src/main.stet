// tripclaim FILE [--policy FILE]
//
// A form for a travel expense claim, which fills the terminal.
import cli
import io
import screen_io { ScreenIo }
import terminal
import extra/term_ui as ui
import ./app { App }
import ./claim_files { ClaimFile }
import ./policy_files
import ./statement_files
import ./view

// A claim is only saved by App.save, whose callers have to be on the review page.
claim never uses ClaimFile.save except [App.save]

// Nothing else writes to a claim's file but a draft, which leaves the saved claim alone.
claim never uses ClaimFile.write except [ClaimFile.save, ClaimFile.keep_draft]
claim never uses files except [files.read, ClaimFile.write, policy_files.save, statement_files.save]

// A statement is only written by App.write_statement, whose callers have to be on the review page.
claim never uses statement_files.save except [App.write_statement]

// Fills in a travel expense claim, which is kept in FILE.
data Options {
  file: cli.File,
  policy: cli.File?,  // the company's policy (default: travel-policy.json)
}

Options is cli.Cli { file as "FILE" }

// How long the program has to finish after a signal such as SIGTERM.
const time_to_stop = 5s

// Takes over the terminal, runs the view until it ends, and then puts the terminal back.
fn run_on_screen(edit app: App) -> ui.Ending {
  (ending, received) = terminal.full_screen(time_to_stop, screen => with ScreenIo = screen.io() {
    ui.run(edit app, (edit draft, edit provider) => with ui.View = edit provider {
      view.show(edit draft)
    })
  })

  // If a signal stopped the program, it exits by that signal once main has returned.
  if received is some(signal) { Signals.exit_with_signal(signal) }
  ending
}

pub fn main() -> u8 {
  options = cli.read<Options>("tripclaim") catch e { return cli.report(e) }
  policy_path: Path = options.policy?.path() else "travel-policy.json"
  var app = App.start(options.file.setting(), policy_path) catch e {
    return io.report(1, "tripclaim: {e.message}")
  }

  ending = run_on_screen(edit app) catch e {
    return io.report(1, "tripclaim: can't use the terminal: {e}")
  }

  // Each change was written as it was made, so this only has work to do if that failed.
  app.retry_draft() catch e {
    Console.print(app.file.text_with_draft(app.sheet))
    return io.report(1, "tripclaim: can't write the claim, so it's printed above: {e}")
  }

  match ending {
    :quit => 0
    :interrupted => 130  // as a shell reports Ctrl-C
  }
}
