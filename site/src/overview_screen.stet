// The first screen: how the group's cores hang together, and which ages are on the move.
import icons
import ../../src/cores
import ../../src/revision_lists
import ./correlation { Correlation }
import ./layout { Shell }
import ./revision_list { RevisionList }

view OverviewScreen(edit search: Text = "") at "/" in Shell {
  live all_cores = await Server.cores.list()
  live waiting = await Server.revision_lists.open()
  live accepted = await Server.revision_lists.lately_accepted()
  live dated = @all_cores.filter(core => not core.ties.is_empty())

  // A year alone gives a core a Surface, but there's no layer to follow until one has depths.
  live has_depths = @dated.any(core => core.ties.any(tie => not tie.is_surface()))

  <header>
    <hgroup>
      <h1>"The shared ash layers"</h1>
      <p>"An ash layer that's found in several cores gives them all the same date."</p>
    </hgroup>
  </header>
  if not @has_depths {
    <FirstSteps/>
  } else {
    <Correlation cores={@dated} search={edit @search}/>
  }
  <div class="columns">
    <section>
      <h2>"Waiting for a curator"</h2>
      if @waiting.is_empty() {
        <p class="muted">"No revision is waiting."</p>
      } else {
        <RevisionList revisions={@waiting} aria-label="Waiting"/>
      }
    </section>
    <section>
      <h2>"Lately accepted"</h2>
      if @accepted.is_empty() {
        <p class="muted">"No age has been revised yet."</p>
      } else {
        <RevisionList revisions={@accepted} aria-label="Accepted"/>
      }
    </section>
  </div>
}

view FirstSteps() {
  <div class="columns">
    <Step href="/markers" icon={icons.mountain} title="1. Register your markers">
      "Enter each ash layer once, with its age and where that comes from."
    </Step>
    <Step href="/cores" icon={icons.cylinder} title="2. Record depths in your cores">
      "The mud between two markers gets its ages from a straight line."
    </Step>
    <Step href="/revisions" icon={icons.git_compare_arrows} title="3. Revise ages together">
      "See how every core would shift before a curator accepts a new age."
    </Step>
  </div>
}

view Step(href: Href, icon: icons.Drawing, title: Str, children: view()) {
  <a class="card stack step" href={href}>
    <icons.Icon name={icon}/>
    <strong>{title}</strong>
    <span class="muted">children()</span>
  </a>
}
