header { display: flex; flex-wrap: wrap; align-items: end; gap: 0.5rem 1rem }
h1 { margin: 0 }

.titles { flex: 1 1 18rem; min-width: 0 }

.titles input {
  width: 100%;
  height: auto;
  margin-inline: -0.4rem;
  padding: 0 0.4rem;
  border-color: transparent;
  background: none;
  box-shadow: none;
  font: 600 clamp(1.5rem, 3vw, 2.1rem)/1.3 var(--font-heading);
  text-overflow: ellipsis;
}

.titles input:hover { border-color: var(--rule) }
.tools { display: flex; align-items: center; gap: 0.3rem }
