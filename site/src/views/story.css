.story { display: grid; gap: 0.4rem; margin: 0; padding: 0; list-style: none }
li { display: flex; gap: 0.6rem; transition: opacity 0.3s }
.sentence { font: 1.1rem / 1.3 var(--font-heading); overflow-wrap: anywhere }
.untold { opacity: 0.3 }

[aria-current=step] .sentence {
  text-decoration: underline 2px var(--accent-color);
  text-underline-offset: 4px;
}
