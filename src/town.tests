import ./samples { sample_deal }

const ann = Client(0)
const bo = Client(1)
const cy = Client(2)

// A town whose week has begun. Each client has the number of its seat.
fn started(deal: Deal = sample_deal, shop_count: ShopCount = 3) -> Town {
  var town = Town.new()
  for seat, name in ["Ann", "Bo", "Cy", "Di", "Ed", "Flo"][..shop_count] {
    _ = town.join(Client(seat), name)
  }

  _ = town.start(ann, deal)
  town
}

fn text_for(client: Client, letters: [Letter]) -> Text {
  letters.filter(letter => letter.to == client).map(letter => letter.text).join("\n")
}

test "a briefing has the places that everyone sees, and one secret" {
  town = started()
  expect text_for(ann, town.look(ann)) == """

    === Monday night (1 of 7) ===
    Jars: Ann 3, Bo 3, Cy 3
    Hiding places:
      bell loft, cheese cellar, drained baths,
      dry fountain, ice house, stopped clock
    Only you know that Bo's jar is in the cheese cellar.
    To guide Bo there, type whisper and one to four words.
    Cy knows where yours is, and has yet to whisper.
    """
  expect text_for(bo, town.look(bo)).contains("Cy's jar is in the drained baths.")
  expect text_for(cy, town.look(cy)).contains("Ann's jar is in the bell loft.")
}
