main {
  display: grid;
  grid-template:
    "board . header   ." auto
    "board . scores   ." auto
    "board . tools    ." auto
    "board . notebook ." 1fr
    "board . joints   ." auto
    "board . menu     ." auto
    / minmax(0, 1fr) 1.1rem 21rem 1.1rem;
  row-gap: 0.8rem;
  min-height: 100dvh;
  background: var(--paper);
  color: var(--ink);
}

/* The commissions go over the map, which has height to spare where the side panel has none. */
.scene { grid-area: board; position: sticky; top: 0; display: flex; flex-direction: column; height: 100dvh }

header { grid-area: header; position: relative; padding-top: 0.9rem }
h1 { margin: 0; font-size: 1.7rem; text-align: center }
h1 em { color: var(--east-text) }

/* The notice lies over the title, where any window shows it, and nothing moves when it goes. */
.alert { position: absolute; inset: 0 0 auto; align-items: center; min-height: 110%; padding: 0 0.2rem 0 0.6rem }
.alert p { flex: 1; margin: 0; font-size: 0.8rem; line-height: 1.2 }

@media (max-width: 56rem) {
  main {
    grid-template:
      ".     header   ."
      ".     scores   ."
      "board board    board"
      ".     tools    ."
      ".     notebook ." minmax(13.5rem, 1fr)
      ".     joints   ."
      ".     menu     ."
      / 0.8rem minmax(0, 1fr) 0.8rem;
    row-gap: 0.6rem;
  }

  main.commissioned {
    grid-template-areas:
      ".     header      ."
      ".     scores      ."
      "board board       board"
      ".     tools       ."
      ".     notebook    ."
      ".     commissions ."
      ".     joints      ."
      ".     menu        .";
  }

  .scene { display: contents }
  header { padding-top: 0.5rem }
  h1 { font-size: 1.35rem }
}
