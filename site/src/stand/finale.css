.row { --gap: 0.5rem }
.row button { flex: 1 1 auto; padding-inline: 0.6rem; font-size: 0.9rem }
ol { margin: 0; padding-left: 1.8rem }
li { margin: 0; padding: 0.3rem 0.5rem; border-radius: 6px; line-height: 1.3; transition: background 0.3s }
li[aria-current="true"] { background: #fbe3a4 }
b { display: inline-block; margin-right: 0.6rem; font: 700 0.9rem var(--font-letters) }
.saucer { color: var(--sea) }
.player { color: var(--amber) }
small { display: block; color: var(--faded-ink) }
