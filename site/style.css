@import "stet/look";

/* The page is ink on warm paper, and whatever shows the night itself is dark. */
@palette { color: #4a4fc4; gray: warm }

:root {
  --font-heading: "Iowan Old Style", Charter, "Bitstream Charter", Georgia, serif;
  --top-bar: 3.25rem;
  --work: #ffc861;
  --missed: #ffa3a3;
}

main { overflow-wrap: anywhere }
.brand, .wordmark { font-family: var(--font-heading) }
.briefing { max-width: 48rem; white-space: pre-line }
.pair { display: grid; grid-template-columns: 1fr 1fr; gap: 1rem }

/* A choice of skies can have several long names. */
.segmented { display: flex; flex-wrap: wrap; max-width: 100% }
.segmented > button { flex: 0 1 auto; height: auto; max-width: 100%; white-space: normal }

.night-sky { color: #eef0ff; background: #111636 }

/* A screen's main controls stay in view below a long chart, and above a phone's navigation. */
.dock { position: sticky; bottom: 0; z-index: 2; padding-block: 0.75rem; background: var(--background) }
@media (width <= 48rem) { .dock { bottom: calc(var(--look-bars) - var(--top-bar)); padding-block: 0.5rem } }
.cramped .dock { position: static }

/* The shortest windows can't spare the top bar's room either. */
@media (height < 28rem) { .shell:has(.cramped) > header { position: relative } }

/* Each quality of sky has one color everywhere. The better the sky, the deeper the blue. */
.sky-overcast { --sky: #8d8f98; --on-sky: #101118 }
.sky-hazy { --sky: #c5dcea; --on-sky: #14303f }
.sky-clear { --sky: #66b0f2; --on-sky: #06223d }
.sky-pristine { --sky: #5646dd; --on-sky: #fff }

/* Signing in */
.starry {
  color: #eef0ff;
  background:
    radial-gradient(1.5px 1.5px at 30px 40px, #fff9, #0000) 0 0 / 190px 230px,
    radial-gradient(1px 1px at 90px 20px, #fff8, #0000) 0 0 / 130px 110px,
    radial-gradient(2px 2px at 200px 150px, #ffe2a899, #0000) 0 0 / 310px 370px,
    linear-gradient(#0c1029, #232a63);
}
.doorway { display: grid; grid-template-columns: 1fr 1fr; min-height: 100dvh }
.doorway > header { display: grid; gap: 1rem; align-content: center; padding: 8vw; font-size: 1.15rem }
.doorway > header svg { width: 3.5rem; height: 3.5rem; color: #ffc861 }
.doorway > header p { margin: 0 }
.doorway > main { align-self: center }
.wordmark { font-size: clamp(2rem, 4vw, 3.25rem); line-height: 1.1 }
@media (width < 48rem) { .starry {
  color: #eef0ff;
  background:
    radial-gradient(1.5px 1.5px at 30px 40px, #fff9, #0000) 0 0 / 190px 230px,
    radial-gradient(1px 1px at 90px 20px, #fff8, #0000) 0 0 / 130px 110px,
    radial-gradient(2px 2px at 200px 150px, #ffe2a899, #0000) 0 0 / 310px 370px,
    linear-gradient(#0c1029, #232a63);
}
.doorway { grid-template: auto 1fr / 1fr } }
.sign-in { width: 100%; max-width: 24rem; margin-inline: auto }
.signed-out { visibility: hidden }
.sign-in-again { width: 26rem; border: 0; background: none; box-shadow: none }
.sign-in-again[open] { display: grid; gap: 1rem }
.sign-in-again > .row { order: -1 }
.sign-in-again::backdrop { background: var(--background) }
