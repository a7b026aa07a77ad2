.welcome { display: flex; flex-wrap: wrap; align-items: center; justify-content: space-between; gap: 20px 48px; padding: 16px 8px; }
.words { display: grid; flex: 1 1 22rem; gap: 14px; max-width: 42rem; }
h2 { margin: 0; font-size: clamp(1.9rem, 4vw, 3rem); line-height: 1.1; color: var(--good); }
.words p { max-width: 36rem; margin: 0; font-size: 1.1rem; }
.try { display: flex; flex-wrap: wrap; align-items: center; gap: 8px 12px; color: var(--muted-foreground); }
.try button { min-height: 46px; padding-inline: 18px; border-color: transparent; background: #f2c14e; font-size: 1.05rem; font-weight: 700; color: #33260a; }

.pictures { display: grid; flex: 0 1 34rem; gap: 14px; min-width: 0; }
figure { margin: 0; }
figcaption { margin-top: 4px; font-size: .875rem; color: var(--muted-foreground); }
.bags { display: grid; grid-template-columns: repeat(8, minmax(0, 1fr)); align-items: end; gap: 2%; }

/* The groceries overlap each other, and peek over the top of a paper bag. */
.bag { display: flex; flex-wrap: wrap; justify-content: center; container-type: inline-size; }
.bag span { width: 20cqw; margin-bottom: -14cqw; font-size: 40cqw; line-height: 1; translate: -14cqw 0; }
.bag span:nth-child(even) { translate: -14cqw -7cqw; }
.bag b { z-index: 1; display: grid; place-content: center; width: 100%; aspect-ratio: 1.05; border-radius: 2px 2px 6px 6px; background: linear-gradient(90deg, #d9ac72 82%, #c4965c 0); font-size: 36cqw; color: #4a3212; }
.bare b { border: 2px dashed var(--alarm); background: none; color: var(--alarm); }

.practice { display: flex; flex-wrap: wrap; align-items: center; gap: 6px 8px; padding: 6px 16px; background: light-dark(#fbe7ae, #3f3311); }
.practice p { flex: 1 1 20rem; margin: 0; font-size: .9375rem; }
