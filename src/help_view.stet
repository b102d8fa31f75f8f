// The dialog that explains the keys and the signs.
import extra/term_ui as ui
import ./app { App }

const guide = """
  1 Pairings: folders that hold mostly the same links
    Enter  accept a pair, or withdraw it       a  accept all
    s      swap which folder's name is kept

  2 Branches: Tab changes tree, and Right and Left open and close
    c  carry a branch or a link                a  carry all that's waiting
    i  carry it into the folder that's selected in Combined
    x  discard it, but spare what's inside that you placed with i
    b  put it back
    p  pair or unpair the folders selected in Left and Right
    k  keep this copy of a duplicate           n  next waiting link

    · waiting   + kept   = merged   ? disputed   x discarded
    ↔ paired    ×2 copies of the address

  3 Disputes: links that were carried to different folders
    Left, Right  choose a home                 Enter  pick it
    l, r  give the rest their left or right homes
    x     discard the disputed copies

  4 Overlaps: two folders that dispute links, or that are twins
    Left, Right  choose a folder               Enter  give it those links
    p  join the two folders                    a  join all marked rows
    Tab  go to a folder's disputed links, to scroll them

    best match  each is more like the other than any other folder is
    twins       one from each side, with the same name in the same folder
    A link that has three or more homes is only on Disputes.

  u undo   w write the results and finish   q quit
  """

pub fn show(edit app: App) {
  ui.dialog(
    "help",
    "Help (Up and Down scroll, Esc closes)",
    width: :fixed(78),
    height: :fill,
    () => {
      ui.scroll("guide", () => {
        for line in guide.lines() { ui.label(line) }
        ui.text(
          "\nAddresses are the same if they differ only in trailing slashes and in these parameters: {app.merge.trees.tracking.join(", ")}"
        )
        if not app.merge.trees.moved.is_empty() {
          ui.text(
            "They're compared and written with the hosts that --moved gives them, but shown as they are in your files."
          )
        }
      })

      if ui.is_pressed(:escape) or ui.is_pressed(:char('?')) or ui.is_pressed(:char('q')) {
        app.dialog = none
      }
    },
  )
}
