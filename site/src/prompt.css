/* It always has room for its longest message, so the tables never move under the pointer. */
.prompt {
  display: flex;
  align-items: center;
  justify-content: center;
  gap: 0.8rem;
  min-height: 3.2rem;
  margin: 0;
  padding: 0.2rem 1rem;
  border-radius: 14px;
  background: var(--panel);
  font-size: 1rem;
  line-height: 1.3;
  text-align: center;
  text-wrap: balance;
}
.complaint { background: #5c2420 }

@media (max-width: 960px) {
  .prompt { min-height: 3.9rem; padding-inline: 0.5rem; font-size: 0.88rem }
}
