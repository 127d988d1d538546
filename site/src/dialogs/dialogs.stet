import ./card { CardDialog }
import ./replan_form { MarkOutDialog, ReplanDialog }
import ./screens

pub view Dialogs() {
  screen = screens.current else return

  match screen {
    :card => <CardDialog/>
    :mark_out => <MarkOutDialog/>
    :replan => <ReplanDialog/>
  }
}
