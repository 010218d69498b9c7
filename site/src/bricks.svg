<svg xmlns="http://www.w3.org/2000/svg" viewBox="0 0 32 20"><path d="M0 1h15v8H0zM17 1h15v8H17zM0 11h7v8H0zM9 11h14v8H9zM25 11h7v8h-7z"/></svg>
