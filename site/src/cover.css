.cover {
  flex: none;
  display: grid;
  align-items: center;
  width: 8em;
  height: 11.5em;
  padding: .8em .5em .8em 1em;
  border-radius: 2px 5px 5px 2px;
  box-shadow: inset .45em 0 0 #0004, inset .55em 0 0 #fff2, 0 2px 6px #0003;
  color: #f7ecd2;
  font: var(--cover-size, .68rem) / 1.25 var(--font-heading);
  text-align: center;
}
span {
  max-height: 8.2em;
  overflow: hidden;
  padding-block: .6em;
  border-block: 1px solid #f7ecd277;
  overflow-wrap: anywhere;
}

.book-header { --cover-size: .5rem; display: flex; flex-wrap: wrap; align-items: center; gap: 1rem 1.25rem }
.about { display: grid; flex: 1 1 14rem; gap: .2rem }
.row:empty { display: none }
.about > * { margin: 0 }
