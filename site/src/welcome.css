.hero, .below { padding: 3rem max(1rem, 50% - 31rem) }
.hero { display: grid; grid-template-columns: repeat(auto-fit, minmax(min(100%, 22rem), 1fr)); gap: 2rem; align-items: center; border-bottom: 10px solid var(--bus-yellow); background: var(--bus-red) }
.pitch { display: grid; gap: 1rem; color: white; font-size: 1.15rem }
.pitch h1 { margin: 0; color: inherit; font-size: clamp(2.25rem, 6vw, 3.75rem); line-height: 1.05 }
.pitch p { margin: 0 }
.place { display: flex; align-items: center; gap: 0.5rem; font-weight: 600 }
.below { display: grid; gap: 2.5rem }
.how { display: grid; grid-template-columns: repeat(auto-fit, minmax(14rem, 1fr)); gap: 1.5rem; margin: 0; padding: 0; list-style: none }
.how li { position: relative; margin: 0; padding-inline-start: 2.75rem; counter-increment: step }
.how li::before { content: counter(step); position: absolute; inset-inline-start: 0; display: grid; place-items: center; width: 2rem; height: 2rem; border-radius: 50%; background: var(--bus-yellow); color: black; font-weight: 700 }
.how :is(h2, p) { margin: 0.2rem 0 0 }
