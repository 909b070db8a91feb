// A pretend phone server. It reads what happens from standard input, and prints what it would do.
//
//   call LINE [withheld]         a caller is picked up on a line from 0 to 15
//   keys LINE KEYS               they press these keys
//   finished LINE                their prompt ends
//   silence LINE                 their prompt ends, and its silence timer runs out
//   failed LINE                  their transfer didn't go through
//   hangup LINE
//   free AGENT QUEUE LANGUAGE    an agent can take a call, as in "free 7 health zulu"
//   on QUEUE LANGUAGE            adds the pair to the roster
//   off QUEUE LANGUAGE           removes it; there's no roster until the first `on` or `off`
#include <inttypes.h>
#include <string.h>
#include "sample_plan.h"

enum { MAX_LINES = 16, MAX_AGENTS = 64 };

static const char *const queue_names[] = {"general", "payments", "cards", "health"};
static const char *const language_names[LANGUAGE_COUNT] = {
  "zulu", "xhosa", "afrikaans", "english", "sepedi", "tswana", "sotho", "tsonga", "swati", "venda", "ndebele",
};
static const char *const phrase_names[] = {
  [helpline_Phrase_language_option] = "option",
  [helpline_Phrase_notice] = "notice",
  [helpline_Phrase_question] = "question",
  [helpline_Phrase_menu_help] = "menu_help",
  [helpline_Phrase_invalid_choice] = "invalid_choice",
  [helpline_Phrase_not_recorded] = "not_recorded",
  [helpline_Phrase_all_busy] = "all_busy",
  [helpline_Phrase_callback_option] = "callback_option",
  [helpline_Phrase_callback_booked] = "callback_booked",
  [helpline_Phrase_other_language_option] = "other_language_option",
  [helpline_Phrase_please_hold] = "please_hold",
  [helpline_Phrase_not_on_duty] = "not_on_duty",
  [helpline_Phrase_closed] = "closed",
  [helpline_Phrase_announcement] = "announcement",
};

typedef struct {
  bool is_open;
  helpline_Call call;
  int64_t turn;      // That of the latest prompt or transfer.
  bool expects_key;  // Whether that prompt has a silence timer.
  long ticket;       // Lower numbers joined a queue earlier. It's 0 until the caller joins one.
} Line;

static Line lines[MAX_LINES];
static long last_ticket;
static helpline_Agent free_agents[MAX_AGENTS];
static size_t free_count;
static bool should_share_agents;
static bool has_roster;
static helpline_Duty roster[COUNT(queue_names) * LANGUAGE_COUNT];  // No pair is in it twice.
static size_t roster_count;

static void print_recording(helpline_Recording recording) {
  helpline_Phrase phrase = recording.phrase;
  printf(" %s/%s", language_names[recording.language], phrase_names[phrase.kind]);
  if (phrase.kind == helpline_Phrase_notice) printf("%" PRId64, phrase.notice);
  if (phrase.kind == helpline_Phrase_question) printf("%" PRId64, phrase.question);
}

static void play(Line *line, const helpline_Prompt *prompt) {
  line->turn = prompt->turn;
  line->expects_key = prompt->expects_key;
  printf("play");
  for (size_t i = 0; i < prompt->sounds.size; i++) {
    helpline_Sound sound = prompt->sounds.data[i];
    switch (sound.kind) {
      case helpline_Sound_speech: print_recording(sound.speech); break;
      case helpline_Sound_greeting: printf(" greeting"); break;
      case helpline_Sound_tone: printf(" tone"); break;
      case helpline_Sound_music: printf(" music"); break;
    }
  }
}

static void take_agent(int64_t id) {
  size_t kept = 0;
  for (size_t i = 0; i < free_count; i++) {
    if (free_agents[i].id != id) free_agents[kept++] = free_agents[i];
  }
  free_count = kept;
  should_share_agents = true;
}

static void give_ticket(Line *line) {
  if (!line->ticket) line->ticket = ++last_ticket;
}

static void transfer(Line *line, int64_t turn, const helpline_Handover *handover) {
  give_ticket(line);  // This keeps the caller's place if the transfer fails.
  line->turn = turn;
  line->expects_key = false;
  if (handover->to.kind == helpline_Destination_agent) {
    take_agent(handover->to.agent);
    printf("transfer to agent %" PRId64, handover->to.agent);
  } else {
    printf("book a callback and play");
    print_recording(handover->to.callback);
  }

  const char *language = handover->language.is_some ? language_names[handover->language.value] : "any language";
  printf(", for %s in %s", queue_names[handover->queue], language);
  for (size_t i = 0; i < handover->answers.size; i++) {
    printf(", menu %" PRId64 " = %c", handover->answers.data[i].menu, handover->answers.data[i].key);
  }
}

// Tells the library what happened on a line, and does as it says.
static void report(Line *line, helpline_Event event) {
  helpline_InstructionList instructions = helpline_Call_handle(&line->call, &event);
  for (size_t i = 0; i < instructions.size; i++) {
    const helpline_Instruction *next = &instructions.data[i];
    printf("line %d: ", (int)(line - lines));
    switch (next->kind) {
      case helpline_Instruction_play: play(line, &next->play); break;
      case helpline_Instruction_stop: printf("stop"); break;
      case helpline_Instruction_transfer: transfer(line, next->transfer.turn, &next->transfer.handover); break;
    }
    printf("\n");
  }
  helpline_drop_InstructionList(&instructions);
  if (helpline_Call_queue(&line->call).is_some) give_ticket(line);
}

static void report_agents(Line *line) {
  report(line, (helpline_Event){.kind = helpline_Event_agents, .agents = {free_agents, free_count, 0}});
}

static void report_roster(Line *line) {
  report(line, (helpline_Event){.kind = helpline_Event_roster, .roster = {roster, roster_count, 0}});
}

static int by_ticket(const void *a, const void *b) {
  long first = (*(Line *const *)a)->ticket, second = (*(Line *const *)b)->ticket;
  return (first > second) - (first < second);
}

// Whoever has waited longest hears first. If a call takes an agent, everyone has to hear again.
static void share_agents(void) {
  while (should_share_agents) {
    should_share_agents = false;
    Line *open[MAX_LINES];
    size_t count = 0;
    for (Line *line = lines; line < lines + MAX_LINES; line++) {
      if (line->is_open) open[count++] = line;
    }
    qsort(open, count, sizeof open[0], by_ticket);
    for (size_t i = 0; i < count; i++) report_agents(open[i]);
  }
}

static int find(const char *name, const char *const *names, int count) {
  for (int i = 0; i < count; i++) {
    if (!strcmp(name, names[i])) return i;
  }
  return -1;
}

static bool add_agent(int id, const char *queue_name, const char *language_name) {
  int queue = find(queue_name, queue_names, COUNT(queue_names));
  int language = find(language_name, language_names, LANGUAGE_COUNT);
  if (queue < 0 || language < 0 || free_count == MAX_AGENTS) return false;
  free_agents[free_count++] = (helpline_Agent){.id = id, .queue = queue, .language = language};
  should_share_agents = true;
  return true;
}

static bool set_duty(bool is_on, const char *queue_name, const char *language_name) {
  int queue = find(queue_name, queue_names, COUNT(queue_names));
  int language = find(language_name, language_names, LANGUAGE_COUNT);
  if (queue < 0 || language < 0) return false;

  size_t kept = 0;
  for (size_t i = 0; i < roster_count; i++) {
    if (roster[i].queue != queue || roster[i].language != language) roster[kept++] = roster[i];
  }
  roster_count = kept;
  if (is_on) roster[roster_count++] = (helpline_Duty){.queue = queue, .language = language};
  has_roster = true;

  for (Line *line = lines; line < lines + MAX_LINES; line++) {
    if (line->is_open) report_roster(line);
  }
  return true;
}

// Returns false if the command makes no sense.
static bool run(const helpline_Plan *plan, const char *command) {
  char verb[256], queue[256], language[256], first[256] = "", second[256] = "";
  if (sscanf(command, "%255s %255s %255s", verb, queue, language) == 3) {
    if (!strcmp(verb, "on")) return set_duty(true, queue, language);
    if (!strcmp(verb, "off")) return set_duty(false, queue, language);
  }

  int number;
  if (sscanf(command, "%255s %9d %255s %255s", verb, &number, first, second) < 2) return false;
  if (!strcmp(verb, "free")) return add_agent(number, first, second);
  if (number < 0 || number >= MAX_LINES) return false;

  Line *line = &lines[number];
  if (!strcmp(verb, "call") && !line->is_open) {
    *line = (Line){.is_open = true};
    helpline_Call_new(plan, strcmp(first, "withheld") != 0, &line->call);
    if (has_roster) report_roster(line);
    report_agents(line);
    report(line, (helpline_Event){.kind = helpline_Event_answered});
  } else if (!line->is_open) {
    return false;
  } else if (!strcmp(verb, "keys")) {
    for (const char *key = first; *key; key++) report(line, (helpline_Event){.kind = helpline_Event_key, .key = *key});
  } else if (!strcmp(verb, "finished")) {
    report(line, (helpline_Event){.kind = helpline_Event_finished, .finished = line->turn});
  } else if (!strcmp(verb, "silence") && line->expects_key) {
    report(line, (helpline_Event){.kind = helpline_Event_finished, .finished = line->turn});
    report(line, (helpline_Event){.kind = helpline_Event_silence, .silence = line->turn});
  } else if (!strcmp(verb, "failed")) {
    report(line, (helpline_Event){.kind = helpline_Event_transfer_failed, .transfer_failed = line->turn});
    should_share_agents = true;  // The call passes over its agent until it's told that they're free.
  } else if (!strcmp(verb, "hangup")) {
    helpline_drop_Call(&line->call);
    line->is_open = false;
  } else {
    return false;
  }
  return true;
}

int main(void) {
  helpline_Plan plan = sample_plan();
  int status = 0;
  char command[256];
  while (fgets(command, sizeof command, stdin)) {
    command[strcspn(command, "\n")] = '\0';
    printf("> %s\n", command);
    if (!run(&plan, command)) {
      fprintf(stderr, "can't do that: %s\n", command);
      status = 1;
    }
    share_agents();
  }

  for (Line *line = lines; line < lines + MAX_LINES; line++) {
    if (line->is_open) helpline_drop_Call(&line->call);
  }
  helpline_drop_Plan(&plan);
  return status;
}
