// timeoff FOLDER
//
// Shows the leave requests in FOLDER, for a supervisor to decide.
import cli
import io
import screen_io { ScreenIo }
import system
import terminal
import extra/term_ui as ui
import ./app { App }
import ./cover_view
import ./folder
import ./queue
import ./view

// The claims on these functions would say little if there were a way around them.
claim never uses App.decide except [view.review_keys, view.confirm_dialog]
claim never uses queue.Queue.decide except [App.decide]
claim never uses App.book_cover except [cover_view.finder]
claim never uses queue.Queue.book_cover except [App.book_cover]
claim never uses App.cancel_cover except [cover_view.cancel_dialog]
claim never uses queue.Queue.cancel_cover except [App.cancel_cover]
claim never uses files except [folder.load_and_report, folder.Folder.save_and_report]

// Shows the leave requests in FOLDER, for you to decide.
data Options { folder: cli.File }

Options is cli.Cli { folder as "FOLDER" }

// How long the program has to finish after a signal such as SIGTERM.
const time_to_stop = 5s

// Takes over the terminal, runs the view until it ends, and then puts the terminal back.
fn run_on_screen(edit app: App) -> ui.Ending {
  // This reads one key at a time, and draws after each. Otherwise keys that came together could
  // turn pages that never reached the terminal.
  options = ui.Options { theme: view.theme, leaves_type_ahead: true }
  (ending, received) = terminal.full_screen(time_to_stop, screen => with ScreenIo = screen.io() {
    ui.run(edit app, options, (edit draft, edit provider) => with ui.View = edit provider {
      view.show(edit draft)
    })
  })

  // If a signal stopped the program, it exits by that signal once main has returned.
  if received is some(signal) { Signals.exit_with_signal(signal) }
  ending
}

fn main() -> u8 {
  options = cli.read<Options>("timeoff") catch e { return cli.report(e) }
  var app = App.open(options.folder.path()) catch e {
    return io.report(1, "timeoff: {system.unquoted_line(e.message)}")
  }

  ending = run_on_screen(edit app) catch e {
    return io.report(1, "timeoff: can't use the terminal: {e}")
  }

  match ending {
    :quit => 0
    :interrupted => 130  // as a shell reports Ctrl-C
  }
}
