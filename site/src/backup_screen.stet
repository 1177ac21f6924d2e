// Saving the shop to a file, and bringing one back.
import browser
import icons { Icon }
import json
import uploads
import widgets/dialog
import ./damaged_save
import ./desk
import ./example { example_shop }
import ./shop { Order, Shop }

pub view BackupScreen() {
  <div class="columns">
    if damaged_save.text is some(text) { <DamagedSaveCard text={text}/> }
    <BackupCard/>
    <StartOverCard/>
  </div>
  <dialog.ConfirmDialog/>
}

fn is_sure(question: Str, accept: Str) -> Bool {
  detail = "This can't be undone once you reload or close the page."
  await dialog.confirm(question, detail: detail, accept: accept, is_destructive: true)
}

view DamagedSaveCard(text: Text) {
  action discard(seen: Text) {
    skip if running

    is_confirmed = await dialog.confirm(
      "Discard the damaged save?",
      detail: "This can't be undone.",
      accept: "Discard",
      is_destructive: true,
    )
    if is_confirmed { damaged_save.discard(seen) }
  }

  <section class="card stack">
    <hgroup>
      <h2>"A damaged save"</h2>
      <p>
        "This page couldn't read it, but has kept it as it was. Once mended, it opens as a backup."
      </p>
    </hgroup>
    <div class="row">
      <button on.click={Files.download(File([text], "pack-and-price-damaged.json"))}>
        <Icon name={icons.download}/>"Download the damaged save"
      </button>
      <button class="ghost danger" on.click={discard(text)}>"Discard the damaged save"</button>
    </div>
  </section>
}

view BackupCard() {
  var was_refused = false

  action restore(file: File) {
    queue if running

    found = Shop.read((await Files.read_text(file)) else "")
    @was_refused = found is none
    backup = found else return
    if await is_sure("Replace your whole shop with this backup?", "Replace") {
      desk.change_and_tell("Opened the backup.", it => it = copy backup)
    }
  }

  <section class="card stack">
    <hgroup>
      <h2>"Keep a copy"</h2>
      <p>"Your items, boxes and rates are only saved in this browser."</p>
    </hgroup>
    <div class="row">
      <button on.click={Files.download(File([json.encode(desk.current)], "pack-and-price.json"))}>
        <Icon name={icons.download}/>"Download a backup"
      </button>
      <uploads.FileButton
        accept=".json"
        multiple={false}
        on.files={for file in value { restore(file) }}
      >
        <Icon name={icons.upload}/>"Open a backup"
      </uploads.FileButton>
    </div>
    if @was_refused {
      <p class="alert danger" role="alert">"That file isn't a backup from this page."</p>
    }
  </section>
}

view StartOverCard() {
  action clear() {
    skip if running

    if not await is_sure("Remove every item and box, and the order?", "Remove") { return }
    desk.change_and_tell("Removed every item and box.", it => it = Shop {
      ..it,
      items: [],
      cartons: [],
      order: Order {},
    })
  }

  action load_example() {
    skip if running

    if not await is_sure("Replace your whole shop with the example?", "Replace") { return }
    desk.change_and_tell("Loaded the example.", it => it = example_shop())
  }

  <section class="card stack">
    <hgroup>
      <h2>"Start over"</h2>
      <p>"Make room for your own stock, or bring back the example shop."</p>
    </hgroup>
    <div class="row">
      <button on.click={clear()}>"Remove all items and boxes"</button>
      <button on.click={load_example()}>"Load the example"</button>
    </div>
  </section>
}
