.page { padding: 0 1rem 1rem }
header { min-height: 3.5rem; --gap: 0.4rem 1rem }
h1 { margin: 0 auto 0 0; font-size: 1.45rem; font-style: italic }
.answer { margin: 0; padding: 0.4rem 0.75rem; border-radius: 8px }
.refusal { background: light-dark(#fbdcd5, #4b211d); font-weight: 600 }
