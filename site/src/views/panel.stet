// A titled part of the page.
pub view Panel(id: HtmlName, title: Str, hint: Str, buttons: view(), children: view()) {
  <section id={id} class="panel" aria-label={title}>
    <header>
      <hgroup><h2>{title}</h2><p>{hint}</p></hgroup>
      <div class="row">buttons()</div>
    </header>
    children()
  </section>
}
