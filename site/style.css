@import "stet/look";

@palette { color: #b0503a; gray: warm }

:root {
  --radius: 0.625rem;
  --font-size: 0.9375rem;
  --font-heading: "Iowan Old Style", "Palatino Linotype", Palatino, Charter, Georgia, serif;
  --background: light-dark(#fdf9f4, #1a1614);
  --tint: color-mix(in oklab, var(--primary) 12%, var(--card));
}

/* A name may be one long word, and may be shown anywhere. */
body { overflow-wrap: anywhere }

h1 { font-size: 2rem }
h2 { font: 600 1.35rem / 1.25 var(--font-heading) }
main section:not(.card) { padding-top: 0; border-top: 0 }
.brand { font-family: var(--font-heading) }
.shell nav .badge { background: var(--primary); color: var(--primary-foreground) }
.me { --gap: 0.5rem; flex-wrap: nowrap; color: inherit; text-decoration: none }
.my-name { max-width: 9rem; overflow: hidden; text-overflow: ellipsis; white-space: nowrap }

/* On a tablet, a coordinator's links need the room. */
@media (48rem < width < 72rem) {
  .my-name, header:has(nav > :nth-child(4)) .brand span { display: none }
  nav:has(> :nth-child(5)) svg { display: none }
}

.alert { max-width: none }
.card .empty { padding-block: 1rem }
.halves { --column-width: 24rem; --gap: 1.25rem; align-items: start }
.halves:has(> #past) { --column-width: 30rem; column-gap: 3rem }
.halves form { max-width: none }
.halves .card { --gap: 1rem }
.slim { max-width: 34rem }
.baby { --gap: 0.35rem }
.hint { display: block; margin-top: 0.25rem; color: var(--muted-foreground) }

/* An icon on a soft disc. */
.tile { display: grid; flex: none; place-items: center; width: 2.5rem; height: 2.5rem; border-radius: 50%; background: var(--tint); color: var(--primary-text) }
.tile svg { width: 1.25rem; height: 1.25rem }

/* What a person should know or do next. */
.banner { display: flex; flex-wrap: wrap; gap: 0.75rem 1rem; align-items: center; padding: 1rem 1.25rem; border-radius: var(--radius); background: var(--tint) }
.banner p { display: grid; flex: 1 1 14rem; max-width: none; margin: 0 }
.banner .tile { background: var(--card) }
.banner.calm { background: var(--muted) }

.ways { display: flex; flex-wrap: wrap; gap: 1rem }
.ways > * { display: grid; flex: 0 1 22rem; gap: 0.5rem; place-content: start; padding: 1.5rem; border: 1px solid var(--border); border-radius: var(--radius); background: var(--card); color: inherit; text-align: start; text-decoration: none }
.ways > :hover { border-color: var(--primary) }
.ways strong { font: 600 1.25rem var(--font-heading) }

.ranking > li { display: flex; gap: 0.6rem; align-items: center }
.ranking .rank { min-width: 1ch; color: var(--primary-text); font-weight: 700 }
.ranking .chore-name { flex: 1 }
.choices { --gap: 0.4rem }
.choices button { border-radius: 2rem; font-weight: 400 }

.columns:has(> .offer) { --column-width: 18rem }
.offer { display: grid; gap: 0.5rem; align-content: start }
.offer p { display: flex; flex-wrap: wrap; gap: 0 0.5rem; align-items: center; min-height: 1.5rem; margin: 0 }
.offer .segmented { display: flex }
.offer button { flex: 1; min-width: 0; padding-inline: 0 }
.offer button.none { flex: 2 }
.offer [aria-pressed=true] { background: var(--primary); color: var(--primary-foreground) }

.visits { display: grid; gap: 0.5rem; margin: 0; padding: 0; list-style: none }
.visit { display: flex; flex-wrap: wrap; gap: 0.5rem 0.75rem; align-items: center; margin: 0; padding: 0.75rem 1rem; border: 1px solid var(--border); border-radius: var(--radius); background: var(--card) }
.visit > p { display: grid; flex: 1 1 9rem; max-width: none; margin: 0 }
.visit small { color: var(--muted-foreground); font-size: 0.875rem }
.visit .decision:empty { display: none }
.visit.open { border-style: dashed; background: none }
.visit.canceled { background: none; color: var(--muted-foreground) }
.visit.canceled .tile { background: var(--muted); color: inherit }

.cards { display: grid; grid-template-columns: repeat(auto-fill, minmax(min(100%, 19rem), 1fr)); gap: 1rem; padding: 0; list-style: none }
.cards > li { --gap: 0.5rem; align-content: start; margin: 0 }
.cards h4 { font: 600 1.15rem var(--font-heading) }
.open-chore { justify-content: start; width: 100%; min-height: 2.75rem; background: var(--tint) }
.open-chore:enabled:hover { box-shadow: inset 0 0 0 1px var(--primary) }
.open-chore:disabled { background: var(--muted); opacity: 0.7 }
.open-chore svg { color: var(--primary-text) }
.open-chore small { margin-inline-start: auto; color: var(--muted-foreground); font-weight: 400 }
.days { display: grid; grid-template-columns: repeat(auto-fill, minmax(8rem, 1fr)); gap: 0.5rem }
.days label { padding: 0.6rem 0.75rem; border: 1px solid var(--border); border-radius: var(--radius) }
.days label:has(:checked) { border-color: var(--primary); background: var(--tint) }

.allowance { --column-width: 18rem; align-items: start }
.allowance form { max-width: none }
.allowance output { align-self: center; margin-inline-end: auto }
.large-chart { --block-height: 2.25rem }

#turned-away small, .list .out-of-group { white-space: normal }

.decision { --gap: 0.25rem; flex-wrap: nowrap; justify-content: end }

/* Signing in */
.sign-in { width: 100%; max-width: 24rem; margin-inline: auto }
.signed-out { visibility: hidden }
.sign-in-again { width: 26rem; border: 0; background: none; box-shadow: none }
.sign-in-again[open] { display: grid; gap: 1rem }
.sign-in-again > .row { order: -1 }
.sign-in-again::backdrop { background: var(--background) }
fieldset[name=code] { display: contents }
