.column-fields { display: grid; grid-template-columns: minmax(0, 1fr); gap: 0.6rem }
.roles { display: grid; grid-template-columns: repeat(auto-fit, minmax(8rem, 1fr)); gap: 0.6rem }
.splits { display: flex; flex-wrap: wrap; gap: 0.35rem 1.25rem; overflow-wrap: anywhere }
select { width: 100%; min-width: 0; text-overflow: ellipsis }
fieldset { min-width: 0; margin: 0; padding: 0; border: 0; gap: 0.3rem }
p { margin: 0 }
