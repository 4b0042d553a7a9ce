// Small pieces that several screens use.
import icons { Icon }

pub view Empty(icon: icons.Drawing, title: Str, children: view()) {
  <div class="empty">
    <Icon name={icon}/>
    <h3>{title}</h3>
    children()
  </div>
}

// A field for a number, with its unit beside it.
pub view UnitField(label: Str, unit: Str, ...input) {
  <div>
    <label>
      {label}
      <span class="input">
        <input aria-label={label} autocomplete="off" .../><span>{unit}</span>
      </span>
    </label>
  </div>
}

pub view FormButtons(submit: Str, on.cancel) {
  <footer>
    <button type="button" on.click={on.cancel()}>"Cancel"</button>
    <button class="primary">{submit}</button>
  </footer>
}

pub view Stat(label: Str, figure: Str) { <div><dt>{label}</dt><dd>{figure}</dd></div> }
