// Small pieces that several screens use.
import icons { Icon }
import extra/data_table { Query }

pub view Empty(icon: icons.Drawing, title: Str, children: view()) {
  <div class="empty">
    <Icon name={icon}/>
    <h3>{title}</h3>
    children()
  </div>
}

// A field for a number, with its unit beside it.
pub view UnitField(label: Str, unit: Str, ...input) {
  <div>
    <label>
      {label}
      <span class="input">
        <input aria-label={label} autocomplete="off" .../><span>{unit}</span>
      </span>
    </label>
  </div>
}

// In a form that keeps a draft on the device, Cancel also erases that, or it would come back.
pub view FormButtons(submit: Str, has_draft: Bool = false, on.cancel) {
  <footer>
    <button
      type="button"
      on.click={
        if has_draft { form.reset() }
        on.cancel()
      }
    >
      "Cancel"
    </button>
    <button class="primary">{submit}</button>
  </footer>
}

pub view Stat(label: Str, figure: Str) { <div><dt>{label}</dt><dd>{figure}</dd></div> }

// For a short table that shows all of its rows, in the order that they're given.
pub fn one_page(row_count: Int) -> Query { Query { page_size: max(1, row_count) } }
