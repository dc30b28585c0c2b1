import ./views/diagram { Diagram }

view Page() {
  <main class="app">
    <section class="stage"><Diagram/></section>
  </main>
}
