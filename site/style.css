@import "stet/look";

@palette { color: #22709f; gray: warm; buttons: ink }

:root {
  --font-size: 14px;

  /* Each of these colors means one thing, everywhere on the page. */
  --critical: light-dark(#cc4614, #ff8a57);
  --flexible: light-dark(#22709f, #6cb6e8);
  --finished: light-dark(#5b7468, #8fa89b);
  --original: light-dark(#b9b1a6, #6b645c);
  --fixed: light-dark(#7446c2, #bb9bf5);
  --broken: light-dark(#c0143c, #ff7d96);
  --late: light-dark(#8a5a00, #f0c060);
  --status: light-dark(#0b7570, #5fd3c9);
  --on-bar: light-dark(#fff, #17130f);

  --day-off: light-dark(#6b553412, #ffffff0a);
  --chosen: color-mix(in srgb, var(--flexible) 11%, transparent);
  --hatching: repeating-linear-gradient(
    135deg,
    color-mix(in srgb, var(--flexible) 38%, transparent) 0 1.5px,
    var(--chosen) 1.5px 5px
  );
  --paused:
    repeating-linear-gradient(90deg, var(--muted-foreground) 0 3px, transparent 3px 6px) center / 100% 2px no-repeat,
    color-mix(in srgb, var(--background) 88%, var(--muted-foreground));
  --flag: polygon(0 0, 100% 5px, 2px 10px, 2px 100%, 0 100%);
  --side: color-mix(in srgb, var(--muted) 45%, var(--background));
}

.tone-critical { --tone: var(--critical) }
.tone-flexible { --tone: var(--flexible) }
.tone-finished { --tone: var(--finished) }
