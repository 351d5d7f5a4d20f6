view Page() {
  <main class="flow"><h1>"Interest Curve Worksheet"</h1></main>
}
