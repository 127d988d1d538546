import ./card { CardDialog }
import ./player_form { PlayerDialog }
import ./replan_form { MarkOutDialog, ReplanDialog }
import ./screens

pub view Dialogs() {
  screen = screens.current else return

  match screen {
    :card => <CardDialog/>
    :mark_out => <MarkOutDialog/>
    :replan => <ReplanDialog/>
    :player(index) => <PlayerDialog index={index}/>
  }
}
