import router
import widgets/dialog
import ../rules/releases { Release, name_of }
import ../rules/reports { Signature, SigningRefusal, needs_comment }
import ../running
import ../signing
import ../store
import ./editing { LeavingGuard }
import ./status { StatusBar }

pub view SignOffDialog(release: Release, on.close) {
  live session = editing.session()
  var signer = running.tester
  var comment = ""
  var refusal: SigningRefusal? = none
  live heading = "Sign off {name_of(release.id, store.releases) else release.name}"

  fn sign() -> Bool {
    signature = Signature {
      release: release.id,
      signer: @signer,
      comment: @comment,
      at: Clock.now(),
    }

    id = signing.sign_off(@session.opened_in, signature) catch found {
      @refusal = found
      return false
    }

    // The comment is in the report now, so LeavingGuard mustn't take it for unsaved work while the
    // report's screen loads.
    @comment = ""
    router.push("/releases/reports/{id}")
    true
  }

  <dialog.AlertDialog aria-label={@heading} on.close={on.close()}>
    <form on.submit={@session.save_once(sign)} on.input={@refusal = none}>
      <h2>{@heading}</h2>
      <p class="muted">
        "This saves a report of how things stand now. Testing can go on afterward."
      </p>
      <div class="stack"><StatusBar variations={store.variations}/></div>
      <label>"Your name" <input value={edit @signer} autofocus/></label>
      <label>
        "Comment"
        <textarea
          value={edit @comment}
          placeholder={
            if needs_comment(store.library, store.variations) {
              "Required, since not everything is proven and passed"
            } else {
              "Optional"
            }
          }
        ></textarea>
      </label>
      if @refusal is some(refusal) {
        <p class="alert danger" role="alert">{refusal.message}</p>
      }
      <footer>
        <button type="button" on.click={on.close()}>"Cancel"</button>
        <button class="primary">"Sign off"</button>
      </footer>
    </form>
  </dialog.AlertDialog>
  <LeavingGuard is_changed={not @comment.is_blank()}/>
}
