.note {
  position: relative;
  display: grid;
  gap: 0.6em;
  padding: 1.3em 1em 1em;
  background: #fbe596;
  box-shadow: 0 0.4rem 1rem #0007;
  color: var(--ink);
  font: 1em/1.3 var(--serif);
  rotate: -1.2deg;
}

.note::before { content: ""; position: absolute; inset: -0.6em 36% auto; height: 1.3em; background: #ffffff80; rotate: 3deg }
p { font-style: italic }
ul { display: grid; gap: 0.35em; padding-left: 1.1em; font-size: 1.12em; font-weight: 700 }
li { margin: 0 }
.stamp { display: inline-block; padding: 0 0.3em; border: 2px solid; color: var(--red-ink); rotate: -5deg }
