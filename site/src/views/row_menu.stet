import icons { Icon }
import widgets/menus
import ../attention

// The menu of an entry, a clock or a statement. A row is known by its position, so if the positions
// move, the menu starts over, closed. Otherwise it would act on whatever took that place.
pub view RowMenu(subject: Str, children: view()) {
  <menus.Menu key={attention.reset_count} class="ghost small icon" aria-label="More for {subject}">
    view label() { <Icon name={icons.ellipsis}/> }
    children()
  </menus.Menu>
}
