.entrance {
  display: grid;
  grid-template-columns: repeat(auto-fit, minmax(min(20rem, 100%), 1fr));
  gap: 2rem 4rem;
  align-content: center;
  align-items: center;
  max-width: 60rem;
  min-height: 100dvh;
  margin-inline: auto;
  padding: 1.5rem;
}

.entrance svg { width: 6.5rem }
.entrance h1 { font-size: clamp(2.2rem, 5vw, 3rem); line-height: 1.1 }
.entrance p { font-size: 1.125rem }

.my-name { max-width: 12rem; overflow: hidden; text-overflow: ellipsis }
