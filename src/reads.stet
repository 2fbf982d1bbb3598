// How a route reads what depends on the time.
import error
import settings
import server/http { Request }
import ./problems { Window }
import ./state { database, State }

// Gives `work` the stored data, the window that the server was started with, and the present time.
pub fn as_of_now<T: Copy + Owned>(
  request: Request,
  work: pure fn(State, Window, Moment) -> T fails error.Error,
) -> T {
  (window, now) = (settings.Given<Window>.get().value, Clock.now())
  database.read(request, state => work(state, window, now))
}
