@import "stet/look";

@palette { color: #7a2231; gray: warm }

:root {
  --font-heading: "Iowan Old Style", "Palatino Linotype", Palatino, Georgia, "Liberation Serif", serif;
  --radius: 6px;
}

.brand { font-family: var(--font-heading); font-size: 1.3rem }
.my-name { max-width: 40vw; overflow: hidden; text-overflow: ellipsis; white-space: nowrap }

.slim { max-width: 30rem }
.pair { display: grid; grid-template-columns: repeat(auto-fit, minmax(10rem, 1fr)); gap: 1rem; align-items: start }

.porch { padding-block: 10vh 2rem }
.sign-in { width: 100%; max-width: 24rem; margin-inline: auto }
.sign-in hgroup { display: grid; justify-items: center; text-align: center }
.sign-in hgroup svg { width: 2.5rem; height: 2.5rem; color: var(--primary-text) }
.signed-out { visibility: hidden }
.sign-in-again { width: 26rem; border: 0; background: none; box-shadow: none }
.sign-in-again[open] { display: grid; gap: 1rem }
.sign-in-again > .row { order: -1 }
.sign-in-again::backdrop { background: var(--background) }
fieldset[name=code] { display: contents }
