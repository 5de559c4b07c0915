section { --picture: 1.6rem; scroll-margin-top: 4.5rem }

.ideas { display: grid; grid-template-columns: repeat(auto-fill, minmax(13.5rem, 1fr)); gap: .55rem }

.idea {
  --picture: 2.8rem;
  display: flex;
  align-items: center;
  justify-content: start;
  gap: .6rem;
  padding: .6rem;
  border: 1px solid var(--border);
  border-radius: 12px;
  background: var(--card);
  line-height: 1.3;
  text-align: start;
}

.idea:hover { border-color: var(--primary) }
.idea > span { display: grid }
