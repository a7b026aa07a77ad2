// How the portions are worked out, and the keys for working faster.
import widgets/dialog
import widgets/shortcuts

pub view HelpDialog<T: Copy + Equal + Owned>(commands: [shortcuts.Command<T>], on.close) {
  <dialog.Dialog aria-label="How it works" on.close={on.close()}>
    <div class="help">
      <h2 tabindex="-1" autofocus>"How it works"</h2>
      <p>
        <b>"Portions follow the stock. "</b>
        "Each food group starts from its basic share. If that won't last through the line and the "
        "households still likely to come, it's stretched. It isn't changed for small swings."
      </p>
      <p>
        <b>"A bag holds still while you pack it. "</b>
        "If a new arrival needs some of it for their own share, the bag says what has changed."
      </p>
      <p>
        <b>"Extras come last. "</b>
        "They're suggested only once a basic share is set aside for everyone in line, in food that "
        "they can eat."
      </p>
      <p>
        <b>"Declined food goes back. "</b>
        "Decline offers a substitute from the same group. The minus button hands back one item, "
        "with no substitute."
      </p>
      <p>
        <b>"Give out first what won't keep. "</b>
        "Mark it Give first under Stock, and bags are filled from it before the rest of its group. "
        "The end of the line may get none."
      </p>
      <p>
        <b>"Restrictions go by your labels. "</b>
        "The page knows only the ingredients that are marked on the Stock screen, so check the packets."
      </p>
      <p>
        <b>"A site is planned from its last three days. "</b>
        "Choose it under Stock, and sign in those who come early. A day unlike those three is "
        "planned poorly."
      </p>
      <p class="muted">"The days are saved in this browser, and nothing is sent anywhere."</p>
      <shortcuts.Sheet commands={commands}/>
      <p>"At the counter, the keys 1 to 9 add a household of that size."</p>
      <button on.click={on.close()}>"Done"</button>
    </div>
  </dialog.Dialog>
}
