// Puts a whole body in a link, and takes one out of the link that the page was opened with.
import browser
import codec
import json
import router
import widgets/dialog
import widgets/toasts
import ./bodies { Piece }
import ./library
import ./player

// The fullest body, with any habit and any names, takes less than two thirds of this. The limit
// keeps a hostile link from unpacking to more than about 30 megabytes.
const longest_code = 42_000

const prefix = "body="

fn pack(piece: Piece) -> Text {
  packed =
    Blob([Uint8Array(json.encode(piece).bytes)]).stream().pipe_through(CompressionStream(:gzip))
  codec.base64_url((await Response(packed).array_buffer()).list())
}

fn unpack(code: Str) -> Piece? {
  if code.size > longest_code { return none }

  bytes = try codec.from_base64(code)
  unpacked = Blob([Uint8Array(bytes)]).stream().pipe_through(DecompressionStream(:gzip))
  text = await Response(unpacked).text() catch _ { return none }
  json.try_decode<Piece>(text)
}

var link: Text? = none

pub action share() {
  skip if running

  code = await pack(player.piece)
  (address, _) = window.location.href.cut('#')
  @link = "{address}#{prefix}{code}"
}

// The code is then taken out of the address, or a reload would undo whatever had been changed
// since. The rest of the address stays just as it is, or the next link would load the page afresh.
task receive {
  restart on router.fragment()

  fragment = router.fragment()
  code = fragment.strip_prefix(prefix) else return
  if await unpack(code) is some(piece) {
    if await library.ask_to_receive(piece) is some(welcome) { library.receive(welcome) }
  } else {
    toasts.show("That link is damaged or cut short, so its body couldn't be opened.", kind: :error)
  }

  router.replace("#")
}

pub view ShareDialog() {
  if @link is some(address) {
    <dialog.Dialog aria-label="Share this body" on.close={@link = none}>
      <h2>"Share this body"</h2>
      <label>
        "This link holds all of its nerves, sounds and twitches, and its habit."
        <input readonly value={address}/>
      </label>
      <footer>
        <button on.click={@link = none}>"Close"</button>
        <button class="primary" autofocus on.click={await copy_link(address)}>"Copy link"</button>
      </footer>
    </dialog.Dialog>
  }
}

fn copy_link(address: Str) {
  if await Clipboard.write(address) {
    toasts.show("Link copied.", kind: :success)
    @link = none
  } else {
    toasts.show(
      "This browser wouldn't copy it. Select the link and copy it yourself.",
      kind: :error,
    )
  }
}
