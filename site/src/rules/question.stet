// All that a story depends on, and an answer that can't be taken for another question's.
import ./calendar { Day }
import ./family { Event, Family }
import ./lives { Lives }
import ./stays { MemoryAge }
import ./story { Story }

pub data Question { family: Family, event: Event, memory_age: MemoryAge, today: Day }

fn Question.story(self) -> Story {
  Story.of(@event, Lives.of(@family, @today), @memory_age, @today)
}

pub fn Question.is_quick(self) -> Bool {
  story.is_quick(@event, Lives.of(@family, @today), @memory_age, @today)
}

pub type Answer { question: Question, story: Story }
  claim @story == @question.story()

// This never gives up, so it may take hours unless the question is a quick one.
pub fn Answer.of(question: Question) -> Answer {
  claim result.question == question

  Answer { question, story: question.story() }
}

pub fn Answer.story_for(self, asked: Question) -> Story? {
  claim result == if asked == @question { some(asked.story()) } else { none }

  if asked == @question { @story } else { none }
}
