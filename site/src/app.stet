import ./chart { Chart }

view Page() {
  <main class="light"><div class="stage"><Chart/></div></main>
}
