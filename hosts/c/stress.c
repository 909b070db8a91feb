// Runs the library with many threads, a stuck key, and long lists of agents and of who is on duty.
#include <pthread.h>
#include "sample_plan.h"

enum { THREADS = 4, CALLS_PER_THREAD = 20000, STUCK_KEYS = 2000000, AGENTS = 100000 };

static helpline_Plan plan;

static void expect(bool is_true, const char *what) {
  if (is_true) return;
  printf("FAILED: %s\n", what);
  exit(1);
}

// What the server remembers of a call's instructions.
typedef struct {
  helpline_Call call;
  int64_t turn, agent;
  size_t instruction_count;
} Line;

static void report(Line *line, helpline_Event event) {
  helpline_InstructionList instructions = helpline_Call_handle(&line->call, &event);
  for (size_t i = 0; i < instructions.size; i++) {
    helpline_Instruction next = instructions.data[i];
    if (next.kind == helpline_Instruction_play) line->turn = next.play.turn;
    if (next.kind == helpline_Instruction_transfer) line->agent = next.transfer.handover.to.agent;
  }
  line->instruction_count += instructions.size;
  helpline_drop_InstructionList(&instructions);
}

static void press(Line *line, const char *keys) {
  for (; *keys; keys++) report(line, (helpline_Event){.kind = helpline_Event_key, .key = *keys});
}

static void finish(Line *line) {
  report(line, (helpline_Event){.kind = helpline_Event_finished, .finished = line->turn});
}

static Line pick_up(helpline_Agent *agents, size_t count) {
  Line line = {.agent = -1};
  helpline_Call_new(&plan, true, &line.call);
  report(&line, (helpline_Event){.kind = helpline_Event_agents, .agents = {agents, count, 0}});
  report(&line, (helpline_Event){.kind = helpline_Event_answered});
  return line;
}

// Each thread's callers speak a language of their own, and all threads read one plan.
static void *make_calls(void *argument) {
  int language = *(int *)argument;
  helpline_Agent agents[THREADS];
  for (int i = 0; i < THREADS; i++) agents[i] = (helpline_Agent){.id = i, .queue = CARDS, .language = i};

  for (int i = 0; i < CALLS_PER_THREAD; i++) {
    Line line = pick_up(agents, THREADS);
    press(&line, (char[]){'1' + language, '1', '2', '\0'});
    finish(&line);
    expect(line.agent == language, "each thread's callers reach their own agent");
    helpline_drop_Call(&line.call);
  }
  return NULL;
}

static void call_from_threads(void) {
  pthread_t threads[THREADS];
  int languages[THREADS];
  for (int i = 0; i < THREADS; i++) {
    languages[i] = i;
    expect(pthread_create(&threads[i], NULL, make_calls, &languages[i]) == 0, "a thread starts");
  }
  for (int i = 0; i < THREADS; i++) pthread_join(threads[i], NULL);
}

static void hold_a_stuck_key(void) {
  helpline_Agent agent = {.id = 7, .queue = HEALTH, .language = helpline_Language_zulu};
  Line line = pick_up(&agent, 1);
  press(&line, "1");
  for (int i = 0; i < STUCK_KEYS; i++) press(&line, "#");
  press(&line, "2");

  line.instruction_count = 0;
  finish(&line);
  expect(line.agent == 7 && line.instruction_count == 1, "the key behind a stuck one is still used");
  helpline_drop_Call(&line.call);
}

// The stuck key is the 2 that accepted isiXhosa, which on hold would book a callback.
static void hold_a_stuck_key_for_the_announcement(void) {
  helpline_Agent agent = {.id = 7, .queue = HEALTH, .language = helpline_Language_xhosa};
  Line line = pick_up(&agent, 1);
  press(&line, "72");
  finish(&line);
  report(&line, (helpline_Event){.kind = helpline_Event_agents, .agents = {NULL, 0, 0}});
  press(&line, "32");

  line.instruction_count = 0;
  for (int i = 0; i < STUCK_KEYS; i++) press(&line, "2");
  finish(&line);
  expect(line.agent == -1 && line.instruction_count == 1, "a stuck key only leads to hold");
  report(&line, (helpline_Event){.kind = helpline_Event_agents, .agents = {&agent, 1, 0}});
  expect(line.agent == 7, "a caller with a stuck key is still waiting");
  helpline_drop_Call(&line.call);
}

static void search_many_agents(void) {
  static helpline_Agent agents[AGENTS];
  for (int i = 0; i < AGENTS; i++) {
    agents[i] = (helpline_Agent){.id = i, .queue = HEALTH, .language = helpline_Language_english};
  }
  agents[AGENTS - 1].language = helpline_Language_sotho;

  Line line = pick_up(agents, AGENTS);
  press(&line, "12");
  finish(&line);
  press(&line, "37");
  expect(line.agent == AGENTS - 1, "the last agent of a long list is found");
  helpline_drop_Call(&line.call);
}

static void search_a_long_roster(void) {
  static helpline_Duty roster[AGENTS];
  for (int i = 0; i < AGENTS; i++) roster[i] = (helpline_Duty){.queue = CARDS, .language = i % LANGUAGE_COUNT};
  roster[AGENTS - 1] = (helpline_Duty){.queue = GENERAL, .language = helpline_Language_sotho};

  Line line = pick_up(NULL, 0);
  report(&line, (helpline_Event){.kind = helpline_Event_roster, .roster = {roster, AGENTS, 0}});
  press(&line, "12");
  finish(&line);
  press(&line, "37");
  helpline_Agent agent = {.id = 7, .queue = GENERAL, .language = helpline_Language_sotho};
  report(&line, (helpline_Event){.kind = helpline_Event_agents, .agents = {&agent, 1, 0}});
  expect(line.agent == 7, "the last pair of a long roster is found");
  helpline_drop_Call(&line.call);
}

int main(void) {
  plan = sample_plan();
  call_from_threads();
  hold_a_stuck_key();
  hold_a_stuck_key_for_the_announcement();
  search_many_agents();
  search_a_long_roster();
  helpline_drop_Plan(&plan);
}
