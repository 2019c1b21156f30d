@import "stet/look";
@import "./styles/sign_in.css";
@import "./styles/floor.css";
@import "./styles/ranking.css";
@import "./styles/results.css";
@import "./styles/forms.css";

/* The build works out the page's colors from this one. */
@palette { color: #2f6b5a; gray: warm }

:root {
  --radius: 0.625rem;
  --wood: light-dark(#f1e4cf, #3b3226);
  --wood-edge: light-dark(#dcc7a4, #574936);
  --ink-on-wood: light-dark(#4d3a1c, #f0e2c8);
}

.account { display: flex; align-items: center; gap: 0.5rem; color: inherit; text-decoration: none }
.short-form { max-width: 28rem }

.how-it-works {
  display: grid;
  grid-template-columns: repeat(auto-fit, minmax(14rem, 1fr));
  gap: 1.5rem 2rem;
  margin-block-start: 1.5rem;
  padding: 1.75rem 0 0;
  border-top: 1px solid var(--border);
  list-style: none;
}

.how-it-works li {
  display: grid;
  grid-template-columns: auto 1fr;
  align-content: start;
  gap: 0.25rem 0.625rem;
  margin: 0;
}

.how-it-works svg {
  width: 1.25rem;
  height: 1.25rem;
  align-self: center;
  color: var(--primary-text);
}

.how-it-works h2 { margin: 0; font-size: 1rem }
.how-it-works p { grid-column: 2; color: var(--muted-foreground); font-size: 0.875rem }

/* A screen that has just one thing to say */
.notice {
  display: grid;
  justify-items: center;
  gap: 0.75rem;
  max-width: 32rem;
  margin: 3rem auto;
  text-align: center;
}

.notice > svg { width: 3rem; height: 3rem; color: var(--primary-text) }
.notice > :not(dialog) { margin-block: 0 }
.notice > p { color: var(--muted-foreground) }

.person { display: flex; align-items: center; gap: 0.625rem }
.person > div { display: grid; min-width: 0; line-height: 1.3 }
.person strong { font-weight: 600 }

.history { display: grid; gap: 0.75rem; padding: 0; list-style: none }
.history li { justify-content: space-between; margin: 0 }
.history div { display: grid }
.history a { font-size: 1.125rem; font-weight: 600 }
.history small { color: var(--muted-foreground) }
