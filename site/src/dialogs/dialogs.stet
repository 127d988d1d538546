import ./card { CardDialog }
import ./screens

pub view Dialogs() {
  screen = screens.current else return

  match screen {
    :card => <CardDialog/>
  }
}
