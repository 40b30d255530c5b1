// In a dialog, the drafts that could never be published after its decision.
import ../../share/dates { written }
import ../../src/timeline { Citation }

// `children` says why. The titles aren't links, since following one would leave the dialog.
pub view StrandedWarning(drafts: List<Citation>, shows_dates: Bool = false, children: view()) {
  <div class="alert warning stranded" role="status">
    <div>
      <p>children()</p>
      <ul>
        for draft in drafts key draft.reference {
          <li>
            {draft.title} if shows_dates { ", dated {written(draft.starts_on)}" }
          </li>
        }
      </ul>
    </div>
  </div>
}
