@import "stet/look";

@palette { color: #1d5c8f; gray: cool }

:root { --font-size: 16px }

.doorway { padding-top: 10vh }
.doorway .brand { display: flex; gap: .5rem; justify-content: center; align-items: center; font-size: 1.4rem; font-weight: 650 }
.account { display: flex; gap: .5rem; align-items: center; color: inherit; text-decoration: none }
.short-form { max-width: 26rem }
.form-dialog { width: 34rem }

.sign-in { width: 100%; max-width: 24rem; margin-inline: auto }
.signed-out { visibility: hidden }
.sign-in-again { width: 26rem; border: 0; background: none; box-shadow: none }
.sign-in-again[open] { display: grid; gap: 1rem }
.sign-in-again > .row { order: -1 }
.sign-in-again::backdrop { background: var(--background) }
.pair { display: grid; grid-template-columns: repeat(auto-fit, minmax(11rem, 1fr)); gap: 1rem; align-items: start }
.know-how { white-space: pre-wrap; overflow-wrap: anywhere; max-width: 70ch }
a.title { color: inherit; font-weight: 600; text-decoration: none }
a.title:hover { text-decoration: underline }
.successors { max-width: 100%; overflow-x: auto }
.person { display: inline-flex; gap: .6rem; align-items: center; font-weight: 600 }
