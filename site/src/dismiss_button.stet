import calls
import icons { Icon }
import widgets/toasts
import ../../src/dismissals { Progress }

pub view DismissButton(progress: Progress, ...button) {
  live decision = calls.deciding_on(progress)

  <button
    on.click={
      await Server.dismissals.dismiss(@decision.seen)
      toasts.show("Dismissed. It will come back if it gets a new reply.")
    }
    ...
  >
    <Icon name={icons.eye_off}/>
    "Dismiss"
  </button>
}
