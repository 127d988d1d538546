import ./card { CardDialog }
import ./files { FilesDialog }
import ./lock_form { LockDialog }
import ./mark_out_form { MarkOutDialog }
import ./order { OrderDialog }
import ./player_form { PlayerDialog }
import ./replan_form { ReplanDialog }
import ./screens
import ./setup_form { SetupDialog }

pub view Dialogs() {
  screen = screens.current else return

  match screen {
    :card(start, note) => <CardDialog start={start} note={note}/>
    :mark_out => <MarkOutDialog/>
    :replan => <ReplanDialog/>
    :files => <FilesDialog/>
    :setup => <SetupDialog/>
    :order => <OrderDialog/>
    :player(index) => <PlayerDialog index={index}/>
    :locks(request) => <LockDialog suggested={request}/>
  }
}
