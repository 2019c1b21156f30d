/* Signing in */
.sign-in { width: 100%; max-width: 24rem; margin-inline: auto }
.signed-out { visibility: hidden }
.sign-in-again { width: 26rem; border: 0; background: none; box-shadow: none }
.sign-in-again[open] { display: grid; gap: 1rem }
.sign-in-again > .row { order: -1 }
.sign-in-again::backdrop { background: var(--background) }
fieldset[name=code] { display: contents }

.welcome {
  display: grid;
  grid-template-columns: repeat(auto-fit, minmax(min(20rem, 100%), 1fr));
  align-items: center;
  gap: 2rem 3rem;
  align-content: center;
  max-width: 62rem;
  min-height: 90dvh;
  margin-inline: auto;
  padding: 1.5rem;
}

.welcome p { margin: 0 }
.sign-in button { width: 100% }
.pitch { display: grid; gap: 1rem }

.pitch .brand {
  display: flex;
  align-items: center;
  gap: 0.5rem;
  color: var(--primary-text);
  font-weight: 700;
}

.pitch .headline {
  font-size: 2.25rem;
  font-weight: 700;
  letter-spacing: -0.02em;
  line-height: 1.15;
}

.pitch ol.how-it-works {
  grid-template-columns: 1fr;
  gap: 1rem;
  margin: 0;
  padding-top: 0.5rem;
  border: 0;
}

@media (max-width: 48rem) {
  .pitch { display: contents }
  .pitch .headline { font-size: 1.625rem }
  .pitch ol.how-it-works { order: 1 }
  .welcome { grid-template-columns: 1fr; gap: 1.25rem }
}
